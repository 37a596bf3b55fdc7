// The page's state: each mission's sitting, the clock of the one that's open, and the logbook.
import router
import storage
import ./rules/flight { fly_with_firing }
import ./rules/logbook { Attempt, Figures, Logbook }
import ./rules/missions
import ./rules/plan { Plan }
import ./rules/score { score }
import ./rules/sitting { Sitting }
import ./rules/timing { shift_minutes }
import ./rules/wheels { Wheel }

pub table Pace | label: Str | minutes_a_second: F64 {
  slow         | "Slow"     | 3.0
  normal       | "Normal"   | 10.0
  fast         | "Fast"     | 40.0
}

pub var mission_index = 0

// Each mission that has been opened keeps its sitting, so that switching between them loses
// nothing.
var sittings = Map.of([0], index => (index, Sitting(missions.all[index])))

pub var is_running = false
pub var pace = Pace.normal
pub var shows_planner = false

// How much of the current minute has gone. Only the drawings use it, to move smoothly.
pub var fraction = 0.0

pub live sitting = @sittings[@mission_index]
pub live shift = @sitting.shift
pub live is_helped = @sitting.is_helped

// The shift changes every minute, so views read these parts of it, which mostly don't.
pub live now = @shift.now
pub live plan = @shift.plan
pub live mission = @plan.mission
pub live flight = @shift.flight
pub live sample = @flight.at(@now)
pub live is_over = @shift.is_over()
pub live advice = @shift.advice()
pub live limit = @advice.limit()
pub live proposal = @shift.proposal()
pub live is_holding = @proposal == @now
pub live unloadings = @flight.unloadings()

// The flight as it would be if the proposal were accepted.
pub live preview = @proposal.map(start => fly_with_firing(@plan, start))

// Where the camera points, partway through the minute.
live next_heading = @flight.at(min(@now + 1, shift_minutes)).craft.heading

pub live heading =
  F64(@sample.craft.heading) + F64(@next_heading - @sample.craft.heading) * @fraction

live logbook = storage.slot("logbook", Logbook {})
pub live tries = @logbook.value.entries_for(@mission.title)

// This shift, as the logbook would have it.
pub live attempt = Attempt {
  mission: @mission.title,
  failure: @plan.failure,
  figures: Figures.of(score(@mission, @flight)),
  is_helped: @is_helped,
}

task keep_time {
  run while @is_running and not @is_holding

  var last_frame = await Window.next_frame()
  loop {
    frame = await Window.next_frame()

    // A hidden tab gets no frames, so a long gap counts as a short one.
    elapsed = @fraction + min(frame - last_frame, 250.0) / 1000.0 * @pace.minutes_a_second
    last_frame = frame
    @fraction = elapsed - elapsed.floor()
    if elapsed >= 1.0 { run_for(elapsed.floor().to_int_clamped()) }
  }
}

live alarm = @shift.alarm()

// The clock stops once for each alarm, so that it's read. The trainee is then free to run on.
task stop_for_alarm {
  restart on @alarm

  if @alarm is not none { pause() }
}

fn run_for(minutes: Int) {
  was_over = @is_over
  @sittings[@mission_index].shift.run(minutes)
  if @is_holding or @is_over { @fraction = 0.0 }
  if @is_over { pause() }
  if @is_over and not was_over { record_attempt() }
}

fn record_attempt() {
  finished = @attempt
  @logbook.change(it => it.record(finished))
}

pub fn pause() { @is_running = false }
pub fn toggle_clock() { @is_running = not @is_running and not @is_over }
pub fn set_pace(chosen: Pace) { @pace = chosen }

// Goes straight to whatever next needs the trainee.
pub fn jump_ahead() {
  @fraction = 0.0
  run_for(shift_minutes)
}

pub fn fail_wheel(wheel: Wheel) { @sittings[@mission_index].shift.fail_wheel(wheel) }

// Returns false if a firing is in the way.
pub fn set_protected(index: Int, is_protected: Bool) -> Bool {
  @sittings[@mission_index].shift.set_protected(index, is_protected)
}

pub fn accept() { @sittings[@mission_index].shift.accept() }
pub fn skip() { @sittings[@mission_index].shift.skip() }
pub fn unskip() { @sittings[@mission_index].shift.unskip() }

// Changing a time pauses the clock, so that it doesn't run off while the trainee is choosing.
pub fn move_proposal(start: Int) {
  pause()
  @sittings[@mission_index].shift.move_proposal(start)
}

// Returns false if there's no room for one.
pub fn add_firing(start: Int) -> Bool {
  pause()
  @sittings[@mission_index].shift.add_firing(start)
}

pub fn move_firing(index: Int, start: Int) {
  pause()
  @sittings[@mission_index].shift.move_firing(index, start)
}

pub fn cancel_firing(index: Int) { @sittings[@mission_index].shift.cancel_firing(index) }

pub fn open_planner() {
  pause()
  @shows_planner = true
  @sittings[@mission_index].mark_as_helped()
}

pub fn close_planner() { @shows_planner = false }

pub fn adopt(chosen: Plan) {
  @sittings[@mission_index].adopt(chosen)
  close_planner()
}

pub fn open_mission(index: Int) {
  if not @sittings.has(index) { @sittings[index] = Sitting(missions.all[index]) }
  @mission_index = index
  stop_on_the_minute()
}

pub live has_work = @sitting.has_work_to_lose()
live has_any_work = @sittings.any((_, it) => it.has_work_to_lose())

task ask_before_leaving {
  run while @has_any_work

  await router.ask_before_leaving("Leave, and throw away the shifts in progress?")
}

pub fn start_over() {
  @sittings[@mission_index] = Sitting(missions.all[@mission_index])
  stop_on_the_minute()
}

pub fn keep_firings() {
  // It changes no mission's mark of help.
  claim @mission_index == old @mission_index
  claim every index: Int {
    @sittings.get(index)?.is_helped == (old @sittings).get(index)?.is_helped
  }

  @sittings[@mission_index] = @sittings[@mission_index].carried_over()
  stop_on_the_minute()
}

fn stop_on_the_minute() {
  pause()
  @fraction = 0.0
}
