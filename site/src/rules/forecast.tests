import ./helpers { steady_climb }
import ./missions
import ./wheels { Wheel }

// The wheels gain 100 rpm a minute, but for the shadow from minute 74 to 106.
test "a coast lasts until the limit, and counts the sunlight since the burn's last minute" {
  forecast = Forecast(Plan(steady_climb([])))
  expect forecast.first.span == Span { start: 0, end: 60 }
  expect forecast.after.firings[0].span == Span { start: 10, end: 64 }
  expect forecast.after.safe_modes[60].span == Span { start: 105, end: 156 }
  expect forecast.after.firings[700].span == Span { start: 710, end: 720 }
  expect forecast.after.safe_modes[719].span == Span { start: 720, end: 720 }
}

type Minute = Int where 0 <= it < 720
type MissionIndex = Int where 0 <= it <= 2

test "a forecast has each limit and the fuel for each unloading, whatever is fired later" (
  index: MissionIndex,
  failed: Wheel?,
  now: Minute,
  starts: [Minute; 6],
) {
  set_time_limit(120s)
  var plan = Plan(missions.all[index])
  for start in starts[..2] { _ = plan.add(start, 0) }
  if failed is some(wheel) { _ = plan.fail_wheel(wheel, now) }
  forecast = Forecast(plan)

  for start in starts[2..] { _ = plan.add(start, now) }
  var ahead = forecast.first
  for unloading in fly(plan).unloadings() {
    (kind, start) = (unloading.kind, unloading.span.start)
    expect if kind == :safe_mode { ahead.span.end == start } else { ahead.span.has(start) }
    expect ahead.fuel(kind, start) == unloading.fuel
    ahead = if kind == :firing {
      forecast.after.firings[start]
    } else {
      forecast.after.safe_modes[start]
    }
  }

  expect ahead.span.end == shift_minutes
}
