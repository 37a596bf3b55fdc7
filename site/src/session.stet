// The page's state: the shift that's being flown, its clock, and the logbook.
import router
import storage
import ./rules/flight { fly_with_firing }
import ./rules/logbook { Attempt, Figures, Logbook }
import ./rules/missions
import ./rules/plan { Plan }
import ./rules/score { score }
import ./rules/sitting { Sitting }
import ./rules/timing { shift_minutes }
import ./rules/wheels { Wheel }

pub table Pace | label: Str | minutes_a_second: F64 {
  slow         | "Slow"     | 3.0
  normal       | "Normal"   | 10.0
  fast         | "Fast"     | 40.0
}

pub var mission_index = 0
pub var sitting = Sitting(missions.all[0])

// The other missions' sittings wait here, so that switching between them loses nothing.
var parked = Map<Int, Sitting>()

pub var is_running = false
pub var pace = Pace.normal
pub var shows_planner = false

// How much of the current minute has gone. Only the drawings use it, to move smoothly.
pub var fraction = 0.0

pub live shift = @sitting.shift
pub live is_helped = @sitting.is_helped

// The shift changes every minute, so views read these parts of it, which mostly don't.
pub live now = @shift.now
pub live plan = @shift.plan
pub live mission = @plan.mission
pub live flight = @shift.flight
pub live sample = @flight.at(@now)
pub live is_over = @shift.is_over()
pub live advice = @shift.advice()
pub live limit = @advice.limit()
pub live proposal = @shift.proposal()
pub live is_holding = @proposal == @now
pub live unloadings = @flight.unloadings()

// The flight as it would be if the proposal were accepted.
pub live preview = @proposal.map(start => fly_with_firing(@plan, start))

// Where the camera points, partway through the minute.
live next_heading = @flight.at(min(@now + 1, shift_minutes)).craft.heading

pub live heading =
  F64(@sample.craft.heading) + F64(@next_heading - @sample.craft.heading) * @fraction

live logbook = storage.slot("logbook", Logbook {})
pub live tries = @logbook.value.entries_for(@mission.title)

// This shift, as the logbook would have it.
pub live attempt = Attempt {
  mission: @mission.title,
  failure: @plan.failure,
  figures: Figures.of(score(@mission, @flight)),
  is_helped: @is_helped,
}

task keep_time {
  run while @is_running and not @is_holding

  var last_frame = await Window.next_frame()
  loop {
    frame = await Window.next_frame()

    // A hidden tab gets no frames, so a long gap counts as a short one.
    elapsed = @fraction + min(frame - last_frame, 250.0) / 1000.0 * @pace.minutes_a_second
    last_frame = frame
    @fraction = elapsed - elapsed.floor()
    if elapsed >= 1.0 { run_for(elapsed.floor().to_int_clamped()) }
  }
}

live alarm = @shift.alarm()

// The clock stops once for each alarm, so that it's read. The trainee is then free to run on.
task stop_for_alarm {
  restart on @alarm

  if @alarm is not none { pause() }
}

fn run_for(minutes: Int) {
  was_over = @is_over
  @sitting.shift.run(minutes)
  if @is_holding or @is_over { @fraction = 0.0 }
  if @is_over { pause() }
  if @is_over and not was_over { record_attempt() }
}

fn record_attempt() {
  finished = @attempt
  @logbook.change(it => it.record(finished))
}

pub fn pause() { @is_running = false }
pub fn toggle_clock() { @is_running = not @is_running and not @is_over }
pub fn set_pace(chosen: Pace) { @pace = chosen }

// Goes straight to whatever next needs the trainee.
pub fn jump_ahead() {
  @fraction = 0.0
  run_for(shift_minutes)
}

pub fn fail_wheel(wheel: Wheel) { @sitting.shift.fail_wheel(wheel) }

// Returns false if a firing is in the way.
pub fn set_protected(index: Int, is_protected: Bool) -> Bool {
  @sitting.shift.set_protected(index, is_protected)
}

pub fn accept() { @sitting.shift.accept() }
pub fn skip() { @sitting.shift.skip() }
pub fn unskip() { @sitting.shift.unskip() }

// Changing a time pauses the clock, so that it doesn't run off while the trainee is choosing.
pub fn move_proposal(start: Int) {
  pause()
  @sitting.shift.move_proposal(start)
}

// Returns false if there's no room for one.
pub fn add_firing(start: Int) -> Bool {
  pause()
  @sitting.shift.add_firing(start)
}

pub fn move_firing(index: Int, start: Int) {
  pause()
  @sitting.shift.move_firing(index, start)
}

pub fn cancel_firing(index: Int) { @sitting.shift.cancel_firing(index) }

pub fn open_planner() {
  pause()
  @shows_planner = true
  @sitting.mark_as_helped()
}

pub fn close_planner() { @shows_planner = false }

pub fn adopt(chosen: Plan) {
  @sitting.adopt(chosen)
  close_planner()
}

pub fn open_mission(index: Int) {
  @parked[@mission_index] = @sitting
  @mission_index = index
  take_over(@parked.swap_remove(index) else Sitting(missions.all[index]))
}

pub live has_work = @sitting.has_work_to_lose()
live has_parked_work = @parked.any((_, waiting) => waiting.has_work_to_lose())

task ask_before_leaving {
  run while @has_work or @has_parked_work

  await router.ask_before_leaving("Leave, and throw away the shifts in progress?")
}

pub fn start_over() { take_over(Sitting(@sitting.handed_over)) }

pub fn keep_firings() {
  // No mission's mark of help changes.
  claim @sitting.is_helped == old @sitting.is_helped and identical(@parked, old @parked)
  claim @mission_index == old @mission_index

  take_over(@sitting.carried_over())
}

fn take_over(take next: Sitting) {
  @sitting = next
  pause()
  @fraction = 0.0
}
