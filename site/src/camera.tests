test "what's under the pointer stays under it through a drag and a zoom" {
  var camera = Camera()
  held = camera.place_under(vec2(0.8, 0)).x
  camera.drag(0.8, 0.3, each(F32(0.5), 1.0, 1.4))
  expect camera.place_under(vec2(0.3, 0)).x.is_near(held, 0.001)
}

test "the camera can't leave the land, or zoom without limit" {
  var camera = Camera()
  camera.drag(50, 0, 0)
  expect camera.x == 58 and camera.view().size.y == 75
  camera.drag(0, 50, 1000)
  expect camera.x == -58 and camera.view().size.y == 9
}

test "the camera steps back from a wide tree, unless someone has zoomed" {
  var left_alone = Camera(), zoomed = Camera()
  zoomed.drag(0.5, 0.5, 1.4)
  left_alone.advance(60, 100)
  zoomed.advance(60, 100)
  expect left_alone.view().size.y.is_near(21, 0.01) and zoomed.view().size.y.is_near(10, 0.01)
}

test "whatever viewpoint was kept, the camera comes back over the land" (kept: Viewpoint) {
  var camera = Camera.at(kept)
  for _ in 0..2 {
    expect camera.x.abs() < 58.01 and 8.99 < camera.view().size.y < 75.01
    camera.advance(1, 20)
  }
}
