// Draws the world, from the tablecloth up.
import browser
import gpu
import graphics { Frame, RenderPass, Texture }
import shading { Quad, Vec2 }
import ./dropper
import ./easel
import ./jelly
import ./kitchen
import ./layout { Viewport }
import ./lump
import ./probe
import ./shapes
import ./stencil { Stencil }
import ./surface
import ./world { World }

// There's only a stencil while a hunt is being made.
pub fn draw(world: World, stencil: read Stencil?, canvas: HTMLCanvasElement, viewport: Viewport) {
  var frame = Frame.new(canvas)
  size = world.tray.size()
  camera = viewport.camera
  pixel_size = camera.size.y / F32(frame.height)
  dyes = jelly.chart(edit frame, world.tray, world.secrets, gpu.Buffer.of(world.veins))
  top = world.surface.chart(edit frame, size)
  strokes = stencil.map(shown => easel.chart(edit frame, shown))

  frame.render_to_screen(shading.white, (edit pass) => {
    pass.camera = camera
    draw_tray(edit pass, size, dyes, top, pixel_size)
    if strokes is some(chart) {
      pass.fill_with_alpha(
        :alpha,
        pixel => easel.color_at(pixel.position_2d(), size, chart, pixel_size),
      )
    }

    draw_bubbles(edit pass, world, pixel_size)
    draw_lumps(edit pass, world, pixel_size)
    draw_hands(edit pass, world, pixel_size)
  })
}

fn draw_tray(edit pass: RenderPass, size: Vec2, dyes: Texture, top: Texture, pixel_size: F32) {
  pass.fill(pixel => {
    at = pixel.position_2d()
    beyond = kitchen.beyond_jelly(at, size)
    inside = shapes.coverage(beyond, pixel_size)
    var color = shading.black
    if inside > 0 {
      // A ripple bends the light, so the colors below it seem to move.
      skin = top.sample(at / size)
      below = jelly.color_at(at + skin.rg() * 1.2, dyes, pixel_size)
      color += surface.shine(below, at, skin, -beyond, size) * inside
    }

    if inside < 1 {
      color += kitchen.color_at(at, size, pixel_size) * (1 - inside)
    }

    color
  })
}

fn draw_bubbles(edit pass: RenderPass, world: World, pixel_size: F32) {
  pass.draw_quads(
    gpu.Buffer.of(world.fizz.bubbles),
    :alpha,
    bubble => bubble.quad(),
    (pixel, bubble) => bubble.color_at(pixel.position_2d(), pixel_size),
  )
}

fn draw_lumps(edit pass: RenderPass, world: World, pixel_size: F32) {
  pass.draw_quads(
    gpu.Buffer.of(world.lumps + world.hands().filter_map(lump.held_by)),
    :alpha,
    item => item.quad(),
    (pixel, item) => item.color_at(pixel.position_2d(), pixel_size),
  )
}

fn draw_hands(edit pass: RenderPass, world: World, pixel_size: F32) {
  pass.draw_quads(
    gpu.Buffer.of(world.drops.map(drop => drop.bead())),
    :alpha,
    bead => Quad.square(bead.center, bead.radius + 1),
    (pixel, bead) => bead.color_at(pixel.position_2d(), pixel_size),
  )
  pass.draw_quads(
    gpu.Buffer.of(world.hands().flat_map(dropper.held_by)),
    :alpha,
    held => held.quad(),
    (pixel, held) => held.color_at(pixel.position_2d(), pixel_size),
  )
  pass.draw_quads(
    gpu.Buffer.of(probe.held_by(world.player)),
    :alpha,
    held => held.quad(),
    (pixel, held) => held.color_at(pixel.position_2d(), pixel_size),
  )
}
