// Picks from the minutes that a firing is allowed to start at, so that a move jumps over the rest.
import ./plan { firing_minutes }

// How far the middle of a firing may be from the minute that was clicked for it.
const reach_minutes = 20

pub fn nearest(choices: [Int], minute: Int) -> Int? {
  claim if result is some(chosen) { choices.has(chosen) } else { choices.is_empty() }

  choices.min_by(choice => (choice - minute).abs())
}

// What comes of a click in the row of firings. `start` is the nearest that has room.
pub type Placing = at(start: Int) | too_far(start: Int) | no_room

pub fn placed(choices: [Int], clicked: Int) -> Placing {
  claim (result == :no_room) == choices.is_empty()
  claim if result is :at(start) | :too_far(start) {
    choices.has(start) and every other in choices { miss(start, clicked) <= miss(other, clicked) }
  }

  // No click adds a firing out of reach, and none is refused while there's room within reach.
  claim if result is :at(start) { miss(start, clicked) <= reach_minutes }
  claim if result is :too_far(_) {
    every start in choices { miss(start, clicked) > reach_minutes }
  }

  aim = clicked - firing_minutes / 2
  start = nearest(choices, aim) else return :no_room
  if (start - aim).abs() <= reach_minutes { :at(start) } else { :too_far(start) }
}

spec fn miss(start: Int, clicked: Int) -> Int { (start + firing_minutes / 2 - clicked).abs() }

// Moves about `distance` minutes, and is none if there's nowhere to go in that direction.
pub fn stepped(choices: [Int], from: Int, distance: Int) -> Int? {
  nearest(choices.filter(choice => (choice - from) * distance > 0), from + distance)
}

expect nearest([10, 11, 40], 25) == 11 and nearest([10, 11, 40], 26) == 40
expect placed([100], 84) == :too_far(100) and placed([100], 85) == :at(100)
expect placed([100], 125) == :at(100) and placed([100], 126) == :too_far(100)
expect stepped([8, 9, 10, 11, 40], 9, 5) == 11
expect stepped([8, 9, 10, 11, 40], 11, 5) == 40
expect stepped([8, 9, 10, 11, 40], 8, -5) is none
