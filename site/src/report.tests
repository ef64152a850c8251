import shading { vec2 }

test "the hint follows an untended tree through its life" {
  var world = World(1)
  expect hint(world).starts_with("A banyan has sprouted.")
  world.advance(70)
  expect hint(world).starts_with("The glowing tips")
  world.pointer = vec2(0.25, 0.8)
  expect hint(world) == "There's no soil there, only a pond."

  world.pointer = none
  expect world.advance(100) == [:rain, :aged(:ailing)]
  expect hint(world).starts_with("The first trunk is failing, and 100% of the tree would fall")
  world.advance(60)
  expect hint(world).starts_with("Nothing could stand")
  expect news(:aged(:fallen), world.grove)
    == "The first trunk has fallen, and the whole tree with it."
  expect figures(world.grove)
    == Figures { year: 116, spread: 0, pillars: 0, roots_ready: 3, drawn: 0, shared: 0 }
}

test "the hint points the way to a limb that's waiting out of sight" {
  var world = World(1)
  world.camera.glide_to(40)
  world.advance(40)
  expect hint(world).starts_with("A limb is waiting off to the left.")
}

// The limbs that have no pillar die of thirst in year 108, and fall in year 110.
test "the warning still counts limbs that have died, and stops asking for roots for them" {
  var world = World(1)
  world.advance(40)
  world.pointer = vec2(0.6, 0.9)
  world.drop_root()
  world.pointer = none
  world.advance(173)
  warned = "The first trunk is dead, and 67% of the tree would fall with it."
  expect hint(world) == "{warned} Give the golden limbs roots."
  world.advance(2)
  expect hint(world) == warned
}
