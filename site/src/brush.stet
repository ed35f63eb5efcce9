// The buffer dropper's stroke on a tray in play. A hunt is drawn with stencil.stet's brush instead,
// which works in whole numbers.
import shading { Vec2 }
import ./grid { Grid }
import ./shapes
import ./tray { Tray, has_as_much_room, has_same_buffer, has_same_liquid }

pub const brush_radius: F32 = 2.3

// This is enough to soak up one drop that lands right on it, but not two.
pub const painted_capacity = 40_000

// Calls `visit` with the index of each cell that a stroke covers.
pub fn each_cell_along(grid: Grid, from: Vec2, to: Vec2, visit: fn(Size)) {
  reach = (to - from).length() / 2 + brush_radius
  grid.each_cell_near(from.mix(to, 0.5), reach, (index, at) => {
    if shapes.line(at, from, to) <= brush_radius { visit(index) }
  })
}

// Paints buffer along a line. Returns whether it touched any jelly, even if that had buffer
// already.
pub fn paint(edit tray: Tray, from: Vec2, to: Vec2) -> Bool {
  claim has_same_liquid(old tray, tray)
  claim result or has_same_buffer(old tray, tray)
  claim has_as_much_room(old tray, tray)

  var has_touched = false
  each_cell_along(tray.grid(), from, to, index => {
    tray.paint_buffer(index, painted_capacity)
    has_touched = true
  })

  has_touched
}
