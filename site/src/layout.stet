// Where the tray sits in the window. Windows are measured in CSS pixels, and trays in cells.
import shading { Camera2d, Vec2, clamp, sqrt, vec2 }
import ./grid { Side }

// A tray has about this many cells, whatever its shape.
const cell_count: F32 = 38_000

// How far the tray's rim reaches beyond the jelly, in cells.
pub const rim_width: F32 = 6

// The part of the window that style.css leaves clear of the heading and the tools.
fn clear_area(window: Vec2) -> Camera2d {
  is_narrow = window.x <= 760
  top_left = if is_narrow { vec2(6, 84) } else { vec2(24, 72) }
  bottom_right = window - (if is_narrow { vec2(6, 128) } else { vec2(24, 88) })
  Camera2d { top_left, size: (bottom_right - top_left).max(vec2(60, 60)) }
}

// The width and height of a new tray that suits this window.
pub fn tray_shape(window: Vec2) -> (Side, Side) {
  room = clear_area(window).size
  aspect = clamp(room.x / room.y, 0.55, 2.2)
  (
    sqrt(cell_count * aspect).to_int_clamped(2, 1024),
    sqrt(cell_count / aspect).to_int_clamped(2, 1024),
  )
}

// How a tray lies in a window. `camera` is the part of the table that the window shows.
pub type Viewport { window: Vec2, pub readonly tray_size: Vec2, pub readonly camera: Camera2d }

// The whole tray is centered in the clear area.
pub fn Viewport.new(window: Vec2, tray_size: Vec2) -> Viewport {
  room = clear_area(window)
  cells_per_pixel = ((tray_size + rim_width * 2) / room.size).max_abs_component()
  center = room.top_left + room.size / 2
  top_left = tray_size / 2 - center * cells_per_pixel
  Viewport { window, tray_size, camera: Camera2d { top_left, size: window * cells_per_pixel } }
}

pub fn Viewport.place_at(self, pixel: Vec2) -> Vec2 {
  @camera.top_left + pixel / @window * @camera.size
}

pub fn Viewport.pixel_at(self, place: Vec2) -> Vec2 { @in_pixels(place - @camera.top_left) }

fn Viewport.in_pixels(self, cells: Vec2) -> Vec2 { cells * (@window / @camera.size) }

pub fn Viewport.jelly(self) -> Area {
  Area { center: @pixel_at(@tray_size / 2), half_size: @in_pixels(@tray_size / 2) }
}

// A part of the window.
pub data Area { center: Vec2, half_size: Vec2 }

pub fn Area.has(self, at: Vec2) -> Bool { @meets(at, at) }

// Whether any of a line is in it. If none is, there's a gap between them across, down or square to
// the line.
pub fn Area.meets(self, from: Vec2, to: Vec2) -> Bool {
  (offset, reach) = (from.mix(to, 0.5) - @center, (to - from) / 2)
  offset.x.abs() <= @half_size.x + reach.x.abs()
    and offset.y.abs() <= @half_size.y + reach.y.abs()
    and offset.dot(reach.perpendicular()).abs() <= @half_size.dot(reach.perpendicular().abs())
}
