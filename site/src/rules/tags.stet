// Stacks the firings' tags in lines under the timeline, so that none hides another.
import ./plan { firing_minutes }
import ./timing { shift_minutes }

// A tag reaches right from its firing's start, by no more than this on the narrowest timeline.
const tag_minutes = 70

// A tag has ended by the time that this many firings have, so its line can be used again.
const most_lines = tag_minutes / firing_minutes

// The line for each start, with 0 at the top. A tag that would run into the next firing hangs a
// line below that one's, so that each firing's band comes down to its own tag past the others.
pub fn tag_lines(starts: [Int]) -> Map<Int, Int> {
  require every a in starts {
    0 <= a < shift_minutes and every b in starts { a == b or (a - b).abs() >= firing_minutes }
  }

  claim every start in starts { result.has(start) and 0 <= result[start] < most_lines }
  claim every a in starts {
    every b in starts {
      a == b or result[a] != result[b] or (a - b).abs() >= tag_minutes
    }
  }

  var lines = Map<Int, Int>(), next: Int? = none
  for start in reverse 0..shift_minutes {
    invariant if next is some(later) { later >= start and starts.has(later) }
    invariant every a in starts {
      a < start
        or (lines.has(a)
          and 0 <= lines[a] < most_lines
          and next is some(later)
          and a - later >= firing_minutes * lines_down(lines[a], lines[later]))
    }

    invariant every a in starts {
      every b in starts {
        not (start <= a < b) or lines[a] != lines[b] or b - a >= tag_minutes
      }
    }

    if not starts.has(start) { continue }
    lines[start] = if next is some(later) and later - start < tag_minutes {
      (lines[later] + 1) % most_lines
    } else {
      0
    }

    next = start
  }

  lines
}

// How many steps down lead from one line to another, going round by the top.
spec fn lines_down(from: Int, to: Int) -> Int {
  if to >= from { to - from } else { to - from + most_lines }
}
