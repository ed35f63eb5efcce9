// The colors of red cabbage juice.
import shading { Rgb, abs, ln, saturate, sign, srgb }
import ./cell { max_strength }

pub const purple = srgb(0x47196f)

// A cell with this much tint is drawn wholly in its color. With less, it fades into the purple.
pub const visible_tint = 90

// Each ramp has five colors, from the faintest trace of a liquid to its full strength.
const acid_ramp: [Rgb; 5] = [
  srgb(0xa62cae), srgb(0xe6359a), srgb(0xff649c), srgb(0xff9cba), srgb(0xffcfe0),
]

const alkali_ramp: [Rgb; 5] = [
  srgb(0x2f5cc4), srgb(0x12a3ac), srgb(0x2fc67e), srgb(0x9be05e), srgb(0xf8f48a),
]

// Like pH, a color's level goes by the logarithm of its strength. It's 1 for the strongest acid,
// and -1 for the strongest alkali.
pub fn level_of(tint: F32) -> F32 {
  sign(tint) * ln(1 + abs(tint) / 80) / ln(1 + F32(max_strength) / 80)
}

pub fn at_level(level: F32) -> Rgb {
  var color = purple
  for k in 0..5 {
    next = if level > 0 { acid_ramp[k] } else { alkali_ramp[k] }
    color = color.mix(next, saturate(abs(level) * 5 - F32(k)))
  }

  color
}
