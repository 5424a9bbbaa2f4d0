// Moves the forecourt along in real time.
import tasks
import ./forecourts { tick_length }
import ./state

// Runs until it's canceled. If it wakes late, or the disk is slow, it catches up by several ticks
// in one change. While changes can't be saved, time stands still, so no fuel goes unrecorded.
pub fn keep_time() {
  var reached = Clock.monotonic(), is_stalled = false
  while tasks.sleep(reached + tick_length - Clock.monotonic()) is :woke {
    ticks = (Clock.monotonic() - reached) / tick_length
    reached += tick_length * ticks
    _ = state.change(:ticks(ticks)) catch e {
      if not is_stalled and not tasks.is_canceled() { Log.line("the pumps have paused: {e}") }
      is_stalled = true
      continue
    }

    is_stalled = false
  }
}
