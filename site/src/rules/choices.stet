// Picks from the minutes that a firing is allowed to start at, so that a move jumps over the rest.

pub fn nearest(choices: [Int], minute: Int) -> Int? {
  claim if result is some(chosen) { choices.has(chosen) } else { choices.is_empty() }

  choices.min_by(choice => (choice - minute).abs())
}

// Moves about `distance` minutes, and is none if there's nowhere to go in that direction.
pub fn stepped(choices: [Int], from: Int, distance: Int) -> Int? {
  nearest(choices.filter(choice => (choice - from) * distance > 0), from + distance)
}

expect nearest([10, 11, 40], 25) == 11 and nearest([10, 11, 40], 26) == 40
expect stepped([8, 9, 10, 11, 40], 9, 5) == 11
expect stepped([8, 9, 10, 11, 40], 11, 5) == 40
expect stepped([8, 9, 10, 11, 40], 8, -5) is none
