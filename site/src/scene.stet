// Draws the world, or a hunt that's being made, from the tablecloth up.
import browser
import gpu
import graphics { Frame, RenderPass, Texture }
import shading { Quad, Vec2 }
import ./dropper
import ./easel
import ./hand { Hand }
import ./jelly
import ./kitchen
import ./layout { Viewport }
import ./lump
import ./probe
import ./shapes
import ./stencil { Stencil }
import ./surface { Surface }
import ./world { World }

pub fn draw_world(world: World, canvas: HTMLCanvasElement, viewport: Viewport) {
  var frame = frame_on(canvas)
  (grid, pixel_size) = (world.tray.grid(), pixel_size_in(frame, viewport))
  tints = jelly.tints_of(world.tray, world.secrets, world.slivers)
  dyes = jelly.chart(edit frame, grid, gpu.Buffer.of(tints), gpu.Buffer.of(world.veins))
  top = world.surface.chart(edit frame, grid.size())

  frame.render_to_screen(shading.white, (edit pass) => {
    pass.camera = viewport.camera
    draw_tray(edit pass, grid.size(), dyes, top, pixel_size)
    draw_bubbles(edit pass, world, pixel_size)
    draw_lumps(edit pass, world, pixel_size)
    draw_drops(edit pass, world, pixel_size)
    draw_droppers(edit pass, world.hands(), pixel_size)
    draw_probe(edit pass, world.player, pixel_size)
  })
}

// A hunt that's being made lies on jelly that has no color and no ripples.
pub fn draw_draft(
  stencil: Stencil,
  veins: [F32],
  hand: Hand,
  canvas: HTMLCanvasElement,
  viewport: Viewport,
) {
  var frame = frame_on(canvas)
  (grid, size, pixel_size) = (stencil.grid(), stencil.size(), pixel_size_in(frame, viewport))
  tints = List.filled(grid.cell_count(), F32(0))
  dyes = jelly.chart(edit frame, grid, gpu.Buffer.of(tints), gpu.Buffer.of(veins))
  top = Surface().chart(edit frame, size)
  strokes = easel.chart(edit frame, stencil)

  frame.render_to_screen(shading.white, (edit pass) => {
    pass.camera = viewport.camera
    draw_tray(edit pass, size, dyes, top, pixel_size)
    pass.fill_with_alpha(
      :alpha,
      pixel => easel.color_at(pixel.position_2d(), size, strokes, pixel_size),
    )
    draw_droppers(edit pass, [hand], pixel_size)
  })
}

fn frame_on(canvas: HTMLCanvasElement) -> Frame {
  graphics.resize_to_display(canvas)
  Frame.new(canvas)
}

// The size of one pixel, in cells.
fn pixel_size_in(frame: Frame, viewport: Viewport) -> F32 {
  viewport.camera.size.y / F32(frame.height)
}

fn draw_tray(edit pass: RenderPass, size: Vec2, dyes: Texture, top: Texture, pixel_size: F32) {
  pass.fill(pixel => {
    at = pixel.position_2d()
    beyond = kitchen.beyond_jelly(at, size)
    inside = shapes.coverage(beyond, pixel_size)
    var color = shading.black
    if inside > 0 {
      // A ripple bends the light, so the colors below it seem to move.
      skin = top.sample(at / size)
      below = jelly.color_at(at + skin.rg() * 1.2, dyes, pixel_size)
      color += surface.shine(below, at, skin, -beyond, size) * inside
    }

    if inside < 1 {
      color += kitchen.color_at(at, size, pixel_size) * (1 - inside)
    }

    color
  })
}

fn draw_bubbles(edit pass: RenderPass, world: World, pixel_size: F32) {
  pass.draw_quads(
    gpu.Buffer.of(world.fizz.bubbles),
    :alpha,
    bubble => bubble.quad(),
    (pixel, bubble) => bubble.color_at(pixel.position_2d(), pixel_size),
  )
}

fn draw_lumps(edit pass: RenderPass, world: World, pixel_size: F32) {
  pass.draw_quads(
    gpu.Buffer.of(world.lumps + world.hands().filter_map(lump.held_by)),
    :alpha,
    item => item.quad(),
    (pixel, item) => item.color_at(pixel.position_2d(), pixel_size),
  )
}

fn draw_drops(edit pass: RenderPass, world: World, pixel_size: F32) {
  pass.draw_quads(
    gpu.Buffer.of(world.drops.map(dropper.bead_of)),
    :alpha,
    bead => Quad.square(bead.center, bead.radius + 1),
    (pixel, bead) => bead.color_at(pixel.position_2d(), pixel_size),
  )
}

fn draw_droppers(edit pass: RenderPass, hands: [Hand], pixel_size: F32) {
  pass.draw_quads(
    gpu.Buffer.of(hands.flat_map(dropper.held_by)),
    :alpha,
    held => held.quad(),
    (pixel, held) => held.color_at(pixel.position_2d(), pixel_size),
  )
}

fn draw_probe(edit pass: RenderPass, hand: Hand, pixel_size: F32) {
  pass.draw_quads(
    gpu.Buffer.of(probe.held_by(hand)),
    :alpha,
    held => held.quad(),
    (pixel, held) => held.color_at(pixel.position_2d(), pixel_size),
  )
}
