// Finds room on the plot for each dot's name. Lengths are in the plot's units, and y runs down.

// These are generous, since the font is the browser's.
const letter_width = 8
const ascent = 11
const descent = 4
const dot_radius = 9

// From the middle of a dot to the baseline of its name.
const above = -13
const below = 21

pub data Spot { x: Int, y: Int, letters: Size, prefers_above: Bool }

data Area { left: Int, right: Int, top: Int, bottom: Int }

fn Area.is_clear_of(self, other: Area) -> Bool {
  @right <= other.left or other.right <= @left or @bottom <= other.top or other.bottom <= @top
}

fn Spot.dot(self) -> Area {
  Area {
    left: @x - dot_radius,
    right: @x + dot_radius,
    top: @y - dot_radius,
    bottom: @y + dot_radius,
  }
}

fn Spot.name(self, offset: Int) -> Area {
  reach = @letters * letter_width / 2
  Area {
    left: @x - reach,
    right: @x + reach,
    top: @y + offset - ascent,
    bottom: @y + offset + descent,
  }
}

// How far below its dot each name's baseline goes. The earlier spots choose first.
pub fn name_offsets(spots: [Spot]) -> List<Int> {
  claim result.size == spots.size

  // No name covers another, or any of the dots.
  claim every i, spot in spots {
    every j, other in spots {
      spot.name(result[i]).is_clear_of(other.dot())
        and (i == j or spot.name(result[i]).is_clear_of(other.name(result[j])))
    }
  }

  var taken = spots.map(spot => spot.dot()), offsets = List<Int>()
  for done, spot in spots {
    // `taken` has all the dots, and then the names so far, each clear of whatever comes before it.
    invariant offsets.size == done and taken.size == spots.size + done
    invariant every j, other in spots { taken[j] == other.dot() }
    invariant every i in 0..done { taken[spots.size + i] == spots[i].name(offsets[i]) }
    invariant every i in 0..done {
      every j in 0..spots.size + i { spots[i].name(offsets[i]).is_clear_of(taken[j]) }
    }

    offset = spot.clear_offset(taken)
    taken.push(spot.name(offset))
    offsets.push(offset)
  }

  offsets
}

// A name goes on the side that it prefers, or on the other, or else as far down as it has to.
fn Spot.clear_offset(self, taken: [Area]) -> Int {
  claim every area in taken { @name(result).is_clear_of(area) }

  for offset in if @prefers_above { [above, below] } else { [below, above] } {
    if @has_room(offset, taken) { return offset }
  }

  var offset = below
  while not @has_room(offset, taken) { offset += 1 }
  offset
}

fn Spot.has_room(self, offset: Int, taken: [Area]) -> Bool {
  taken.all(area => @name(offset).is_clear_of(area))
}
