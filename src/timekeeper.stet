// Moves the forecourt along in real time.
import tasks
import ./state
import ./ticks { tick_length }

// When the first tick that hasn't been run is due. With a manual clock, there's none.
pub type Timetable { next_tick: MonotonicTime? = none }

pub shared port Schedule = Timetable { set_next_tick, has_reached }

const rescheduled = tasks.Notify.new()

pub fn Timetable.new() -> Timetable { Timetable {} }

fn Timetable.set_next_tick(edit self, due: MonotonicTime) {
  @next_tick = due
  rescheduled.wake_all()
}

fn Timetable.has_reached(self, time: MonotonicTime) -> Bool {
  due = @next_tick else return true
  time < due
}

// Waits for the ticks that are due by now, so that a command can't act on time that passed before
// it came. If it's canceled, it returns early, and the store then refuses this task's change.
pub fn catch_up() {
  now = Clock.monotonic()
  _ = rescheduled.wait_until(forever, () => Schedule.has_reached(now))
}

// Runs until it's canceled. If it wakes late, or the disk is slow, it catches up by several ticks
// in one change. While changes can't be saved, time stands still, so no fuel goes unrecorded.
pub fn keep_time() {
  var reached = Clock.monotonic(), is_stalled = false
  loop {
    Schedule.set_next_tick(reached + tick_length)
    if tasks.sleep(reached + tick_length - Clock.monotonic()) is not :woke { return }

    ticks = (Clock.monotonic() - reached) / tick_length
    reached += tick_length * ticks
    _ = state.change(:ticks(ticks)) catch e {
      if not is_stalled and not tasks.is_canceled() { Log.line("the pumps have paused: {e}") }
      is_stalled = true
      continue
    }

    is_stalled = false
  }
}
