// A drop on its way down to the jelly.
import shading { Vec2 }
import ./cell { Liquid }
import ./score { Who }

pub const fall_seconds: F32 = 0.16

// `at` is where it will land.
pub data Drop { at: Vec2, liquid: Liquid, who: Who, age: F32 = 0 }
