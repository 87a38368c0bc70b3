test "zooming keeps the place under the pointer where it is" {
  var camera = Camera()
  camera.drag(vec2(0.25, 0.8), Vec2.zero(), 2)
  expect camera.view().size == vec2(100, 62.5)
  expect (camera.place_at(vec2(0.25, 0.8)) - vec2(50, 100)).length() < 0.01
}

test "a phone can be dragged to either end of the village, and no farther" {
  var camera = Camera()
  camera.resize(0.5)
  camera.drag(vec2(0.5, 0.5), vec2(9, 0), 1)
  expect camera.view().top_left.x == 0
  camera.drag(vec2(0.5, 0.5), vec2(-9, 0), 1)
  expect camera.place_at(vec2(1, 1)).x == village.width
}
