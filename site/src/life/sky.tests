test "wood crowds the sky around it, and shades only what's below it" {
  sky = Sky.around([Joint { at: Point { x: 1000, height: 600 }, parent: 0 }])
  expect sky.at(1000, 600) == Patch { crowding: 1.0 }
  expect sky.at(1000, 0) == Patch { shade: 1.0 }
  expect sky.at(1000, 900) == Patch {} and sky.at(1200, 0) == Patch {}
}

test "fallen wood leaves the sky open" {
  sky = Sky.around([Joint { at: Point { x: 0, height: 600 }, parent: 0, state: :fallen }])
  expect sky.at(0, 600) == Patch {}
}
