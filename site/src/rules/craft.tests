test "a quarter turn hands momentum from one pair of wheels to the other" {
  var craft = Craft(0, Vector { x: 2000 })
  expect craft.speeds == Speeds { a: 1000, c: -1000 }
  craft.turn(90, 0, none)
  expect craft.speeds == Speeds { b: -1000, d: 1000 }
}

test "a turning body borrows from all four wheels, and pays them back when it stops" {
  var craft = Craft(0, Vector {})
  craft.turn(10, 10, none)
  expect craft.speeds == Speeds { a: -400, b: -400, c: -400, d: -400 }
  expect craft.body == Vector { z: 1600 }
  craft.turn(20, 0, none)
  expect craft.speeds == Speeds {} and craft.body == Vector {}
}

test "the body is left with what a wheel at its limit can't take" {
  craft = Craft(0, Vector { x: 13_000 })
  expect craft.is_at_limit()
  expect craft.body == Vector { x: 1000 }
}

test "a failed wheel runs down, and the other three take its share" {
  var craft = Craft(0, Vector { x: 2000 })
  craft.turn(0, 0, :a)
  expect craft.speeds == Speeds { a: 800, b: 200, c: -1200, d: 200 }
  for _ in 0..40 { craft.turn(0, 0, :a) }
  expect craft.speeds == Speeds { b: 1000, c: -2000, d: 1000 }
}

// This adds up the wheels from their geometry, with none of the code's own sums or rotations.
fn held_by_wheels(craft: Craft) -> (F64, F64) {
  var x = 0.0, y = 0.0
  for wheel in Wheel.all {
    angle = F64(craft.heading + wheel.bearing).to_radians()
    x += F64(craft.speeds.of(wheel)) * angle.cos()
    y += F64(craft.speeds.of(wheel)) * angle.sin()
  }

  (x, y)
}

type Part = Int where -9000 <= it <= 9000

test "after any turns, the wheels hold the momentum in the orbit's plane" (
  x: Part,
  y: Part,
  z: Part,
  turns: List<(i16, i8)>,
  failed: Wheel?,
) {
  var craft = Craft(0, Vector { x, y, z })
  for (heading, rate) in turns {
    craft.turn(heading, rate, failed)
    (held_x, held_y) = held_by_wheels(craft)
    expect (held_x + F64(craft.body.x - x)).abs() < 1.5
    expect (held_y + F64(craft.body.y - y)).abs() < 1.5
    expect craft.is_at_limit() or max(craft.body.x.abs(), craft.body.y.abs()) <= 3
  }
}
