// Draws a hunt that's being made, over its empty jelly.
import gpu
import graphics { Frame, Texture }
import shading { Rgba, Vec2, abs, fract, noise, rgb, smoothstep, srgb, transparent, vec2, white }
import ./jelly { sample_smoothly }
import ./kitchen { beyond_jelly, shadow_direction }
import ./shapes { coverage }
import ./stencil { Spot, Stencil }

const wet_paste = srgb(0xe6d2ff)
const dry_paste = srgb(0xa583d6)
const shade = srgb(0x170826)

// A picture with a pixel for each cell, blurred so that a line's edges aren't staircases. Red says
// that it's painted, green that it's wet, and blue that it takes no paint. Alpha is red unblurred.
pub fn chart(edit frame: Frame, stencil: Stencil) -> Texture {
  spots = gpu.Buffer.of(stencil.spots.map(spot => u32(Int(spot))))
  (width, size) = (u32(stencil.width), stencil.size())
  exact = frame.render_to_texture(stencil.width, stencil.height, transparent, (edit pass) => {
    pass.fill(pixel => {
      spot = spots.items()[u32(pixel.row()) * width + u32(pixel.column())]
      (wet, dry) = (share_of(spot, :wet), share_of(spot, :dry))
      rgb(wet + dry, wet, dry + share_of(spot, :shaded))
    })
  })

  frame.render_to_texture(stencil.width, stencil.height, transparent, (edit pass) => {
    pass.fill_with_alpha(:replace, pixel => {
      var sum = shading.black
      for k in 0..9 {
        sum += exact.sample(pixel.uv + vec2(F32(k % 3 - 1), F32(k / 3 - 1)) * 1.2 / size).rgb()
      }

      (sum / 9).with_alpha(exact.sample(pixel.uv).r)
    })
  })
}

inline fn share_of(spot: u32, kind: Spot) -> F32 {
  if spot == u32(Int(kind)) { 1 } else { 0 }
}

// Buffer stands on the jelly like piped icing. `pixel` is the size of one pixel, in cells.
pub fn color_at(at: Vec2, size: Vec2, chart: Texture, pixel: F32) -> Rgba {
  here = sample_smoothly(chart, at, size)
  sunward = sample_smoothly(chart, at - shadow_direction * 1.1, size).r

  // A sliver that the blur would wipe out still shows.
  body = max(coverage(0.5 - here.r, 0.01 + pixel * 0.25), smoothstep(0.15, 0.25, here.a - here.r))
  gleam = smoothstep(0.1, 0.3, here.r - sunward) * (0.25 + noise(at * 0.5) * 0.4)
  paste = dry_paste.mix(wet_paste, smoothstep(0, 0.1, here.g))
  lit = (paste * (0.55 + here.r * 0.4)).mix(white, gleam)

  stripe = coverage(abs(fract((at.x + at.y) / 4) - 0.5) - 0.14, pixel * 0.3)
  darkness = max(smoothstep(0.4, 0.6, here.b) * (0.62 - stripe * 0.45), sunward * 0.55)
  alpha = body + darkness * (1 - body)
  shade.mix(lit, body / max(alpha, 0.001))
    .with_alpha(alpha * coverage(beyond_jelly(at, size), pixel))
}
