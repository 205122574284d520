fn is_near(a: Vec2, b: Vec2) -> Bool { (a - b).length() < 0.01 }

fn camera_for(window: Vec2) -> Camera {
  var camera = Camera()
  camera.resize(window)
  camera
}

test "at first, any window shows the whole section, standing on its bottom left corner" {
  window = each(vec2(1920, 900), vec2(390, 800))
  camera = camera_for(window)
  far_corner = camera.to_window(vec2(640, 360))
  expect is_near(camera.to_window(Vec2.zero()), vec2(0, window.y))
  expect far_corner.x <= window.x + 0.01 and far_corner.y >= 0
}

test "zooming keeps the place under the pointer still" {
  var camera = camera_for(vec2(1280, 740))
  camera.zoom_by(3, vec2(900, 300))
  expect camera.scale() == 6 and is_near(camera.to_section(vec2(900, 300)), vec2(450, 220))
}

test "panning and zooming stop at their limits" {
  var camera = camera_for(vec2(1280, 740))
  camera.zoom_by(100, vec2(900, 300))
  camera.pan_by(vec2(-1e6, 1e6))
  expect camera.scale() == 12 and is_near(camera.to_section(vec2(1280, 0)), whole)
  camera.zoom_by(0, vec2(5, 5))
  expect camera.scale() == 2 and is_near(camera.to_section(vec2(0, 740)), Vec2.zero())
}
