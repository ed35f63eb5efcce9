test "the whole tray shows, unstretched, however the window is resized" {
  windows = [vec2(1920, 1080), vec2(800, 520), vec2(390, 800), vec2(844, 390), vec2(1, 1)]
  (width, height) = tray_shape(windows[each(0..5)])
  window = windows[each(0..4)]
  tray_size = vec2(F32(width), F32(height))
  shown = camera(window, tray_size)
  spare = (Vec2.zero() - shown.top_left).min(shown.top_left + shown.size - tray_size)
  expect min(spare.x, spare.y) > rim_width
  expect (shown.size.x / shown.size.y - window.x / window.y).abs() < 0.001
}
