// Random choices, in the F32s that places are measured in.
import random { Rng }
import shading { Vec2, mix, vec2 }

pub fn between(edit rng: Rng, low: F32, high: F32) -> F32 { mix(low, high, F32(rng.float())) }

// A point in the rectangle from the origin to `size`.
pub fn point(edit rng: Rng, size: Vec2) -> Vec2 {
  (x, y) = rng.float32_pair()
  vec2(x, y) * size
}
