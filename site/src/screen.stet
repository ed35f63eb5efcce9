// The canvas that the world is drawn on, and the GPU that draws it.
import browser
import gpu
import shading { Vec2, vec2 }
import ./layout { Viewport }

pub var canvas: HTMLCanvasElement? = none
pub var has_gpu: Bool? = none

// A browser may take its GPU away, as after a long sleep, and then have none for a while.
task find_gpu {
  loop {
    @has_gpu = await gpu.start()
    if @has_gpu == true {
      await gpu.lost()
      @has_gpu = none
    }

    await sleep(2s)
  }
}

pub fn mount(element: HTMLCanvasElement) { @canvas = element }

// In CSS pixels.
pub fn size() -> Vec2 {
  shown = @canvas else return vec2(1, 1)
  vec2(F32(max(shown.client_width, 1)), F32(max(shown.client_height, 1)))
}

pub fn viewport_of(tray_size: Vec2) -> Viewport { Viewport(size(), tray_size) }
