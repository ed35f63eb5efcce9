test "the whole tray shows, unstretched, however the window is resized" {
  windows = [vec2(1920, 1080), vec2(800, 520), vec2(390, 800), vec2(844, 390), vec2(1, 1)]
  (width, height) = tray_shape(windows[each(0..5)])
  window = windows[each(0..4)]
  tray_size = vec2(F32(width), F32(height))
  shown = Viewport(window, tray_size).camera
  spare = (Vec2.zero() - shown.top_left).min(shown.top_left + shown.size - tray_size)
  expect min(spare.x, spare.y) > rim_width
  expect (shown.size.x / shown.size.y - window.x / window.y).abs() < 0.001
}

test "the jelly's place in the window is where the tests see it" {
  Area { center, half_size } = Viewport(vec2(800, 520), vec2(281, 134)).jelly()
  expect ((center - half_size) - vec2(54, 87)).length() < 2
  expect ((center + half_size) - vec2(746, 416)).length() < 2
}

test "a pixel is turned into a place on the tray, and back" (x: u8, y: u8) {
  viewport = Viewport(each(vec2(800, 520), vec2(390, 780)), vec2(281, 134))
  pixel = vec2(F32(x), F32(y)) * 3
  expect (viewport.pixel_at(viewport.place_at(pixel)) - pixel).length() < 0.001
}

type Place = Int where -8 <= it <= 8

// The area's edges lie between the places, and a line's points are tried finely enough.
test "a line meets an area just when some point of it is inside" (ends: [Place; 4]) {
  area = Area { center: vec2(1, -1), half_size: vec2(3.513, 2.257) }
  (from, to) = (vec2(F32(ends[0]), F32(ends[1])), vec2(F32(ends[2]), F32(ends[3])))
  expect area.meets(from, to) == any k in 0..=20_000 {
    at = from.mix(to, F32(k) / 20_000)
    -2.513 <= at.x <= 4.513 and -3.257 <= at.y <= 1.257
  }
}
