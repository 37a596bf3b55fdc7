// Time is counted in whole minutes from the start of a shift, when the craft is over the north
// pole.
pub const orbit_minutes = 120
pub const orbit_count = 6
pub const shift_minutes = orbit_minutes * orbit_count
pub const degrees_a_minute = 360 / orbit_minutes

// The minutes from `start` up to `end`, which is left out.
pub data Span { start: Int, end: Int }

pub fn Span.has(self, minute: Int) -> Bool { @start <= minute < @end }

pub fn Span.overlaps(self, other: Span) -> Bool {
  claim result == (max(@start, other.start) < min(@end, other.end))

  @has(max(@start, other.start)) and other.has(max(@start, other.start))
}

// The part of each orbit that the Moon shades.
pub const shadow = Span { start: 74, end: 106 }

pub fn is_sunlit(minute: Int) -> Bool { not shadow.has(minute.floor_mod(orbit_minutes)) }

// Where the craft is around the Moon, in degrees counterclockwise from the right.
pub fn orbit_angle(minute: Int) -> Int { 90 + minute * degrees_a_minute }

pub fn clock_text(minute: Int) -> Text { "{(minute / 60).zero_pad(2)}:{(minute % 60).zero_pad(2)}" }

pub fn Span.text(self) -> Text { "{clock_text(@start)}–{clock_text(@end)}" }

expect not Span { start: 0, end: 10 }.overlaps(Span { start: 10, end: 20 })
expect Span { start: 0, end: 11 }.overlaps(Span { start: 10, end: 20 })
expect is_sunlit(193) and not is_sunlit(194) and not is_sunlit(225) and is_sunlit(226)
expect Span { start: 5, end: 605 }.text() == "00:05–10:05"
