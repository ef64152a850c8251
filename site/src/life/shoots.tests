import ../rules/wood { Joint }

test "a branch bends away from other wood, toward open sky" (seed: u16) {
  at = Point { x: 0, height: 600 }
  shoot = Shoot { tip: 20, habit: :branch, heading: 0.0 }
  thicket = Joint { at: Point { x: each(-70, 70), height: 710 }, parent: 0 }
  heading = shoot.choose_heading(at, Sky.around(List.filled(6, thicket)), seed)
  expect heading * F32(thicket.at.x) < 0.0
}

test "a leader that's too low climbs, and one that's too high dips" (seed: u16) {
  shoot = Shoot { tip: 20, habit: :leader, heading: 1.57 }
  expect shoot.choose_heading(Point { x: 900, height: 250 }, Sky.around([]), seed) < 1.57
  expect shoot.choose_heading(Point { x: 900, height: 800 }, Sky.around([]), seed) > 1.57
}

// This seed's whim leaves only small turns away from the thicket.
test "a branch feels a turn that's smaller than a cell of the sky" {
  sky = Sky.around(List.filled(6, Joint { at: Point { x: -70, height: 710 }, parent: 0 }))
  shoot = Shoot { tip: 20, habit: :branch, heading: 0.0 }
  expect shoot.choose_heading(Point { x: 0, height: 600 }, sky, 464) > 0.0
}
