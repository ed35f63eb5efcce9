// The jelly isn't the same all over. It has a net of veins like a cabbage leaf's, along which
// liquid runs ahead, and that's what gives a spreading drop its ragged petals.
import shading { Vec2, floor, mix, noise, random, smoothstep, vec2 }
import ./cell { max_ease }
import ./grid { Grid }
import ./tray { Grain }

// How much of a vein each cell is, from 0 to 1.
pub fn veins_of(grid: Grid, seed: u16) -> List<F32> {
  List.filled_by(grid.cell_count(), index => vein_at(grid.point_of(index).corner(), seed))
}

fn vein_at(at: Vec2, seed: u16) -> F32 {
  shifted = at + vec2(random(seed), random(Int(seed) + 1)) * 900
  wobble = vec2(noise(shifted * 0.07), noise(shifted * 0.07 + 40)) * 13
  ribs = smoothstep(0.085, 0, distance_to_net((shifted + wobble) / 34))
  threads = smoothstep(0.15, 0, distance_to_net((shifted + wobble) / 12))
  max(ribs, threads * 0.5)
}

// Cabbage juice is a weak buffer itself. That's why a color has an edge, and doesn't just fade out.
pub fn of_vein(vein: F32) -> Grain {
  // It's far too weak for the tester to take it for buffer.
  claim result.capacity <= 420

  Grain {
    capacity: mix(420, 120, vein).to_int_clamped(0, 420),
    ease: mix(13, F32(max_ease), vein).to_int_clamped(1, max_ease),
  }
}

// There's a random point in each unit square, and the net runs halfway between neighboring points.
fn distance_to_net(at: Vec2) -> F32 {
  var nearest: F32 = 9, second: F32 = 9
  for k in 0..9 {
    square = at.map(floor) + vec2(F32(k % 3 - 1), F32(k / 3 - 1))
    seed = (square.x * 2 + square.y * 2002).to_int_clamped(-9_999_999, 9_999_999)
    distance = (square + vec2(random(seed), random(seed + 1)) - at).length()
    (nearest, second) = (min(nearest, distance), min(second, max(nearest, distance)))
  }

  (second - nearest) / 2
}
