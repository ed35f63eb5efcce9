// Draws the world, from the tablecloth up.
import browser
import gpu
import graphics { Frame }
import shading { Vec2 }
import ./jelly
import ./kitchen
import ./layout
import ./shapes
import ./world { World }

pub fn draw(world: World, canvas: HTMLCanvasElement, window: Vec2) {
  var frame = Frame.new(canvas)
  size = world.tray.size()
  camera = layout.camera(window, size)
  pixel_size = camera.size.y / F32(frame.height)
  chart = jelly.chart(edit frame, world.tray, gpu.Buffer.of(world.veins))

  frame.render_to_screen(shading.white, (edit pass) => {
    pass.camera = camera
    pass.fill(pixel => {
      at = pixel.position_2d()
      inside = shapes.coverage(kitchen.beyond_jelly(at, size), pixel_size)
      var color = shading.black
      if inside > 0 { color += jelly.color_at(at, chart) * inside }
      if inside < 1 {
        color += kitchen.color_at(at, size, pixel_size) * (1 - inside)
      }

      color
    })
  })
}
