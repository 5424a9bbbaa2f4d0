// The saved data, and the one way to change it.
import server/rules
import server/saved_state
import server/store
import ./changes
import ./commands
import ./forecourts { Forecourt, pump_count }
import ./pumps
import ./register
import ./rig
import ./wire { Request }

pub type State { forecourt: Forecourt = Forecourt {} }

pub State is store.Tables

pub State is saved_state.Stored {
  // This is proved of every change, and costs nothing as the server runs.
  fn rules(before: State, after: State, edit _tx: saved_state.Tx) {
    proved require changes.keeps_rules(before.forecourt, after.forecourt)
  }
}

pub const database = saved_state.Database<State>.new()

// Returns the forecourt as it is on disk.
pub fn saved() -> Forecourt { database.state().forecourt }

// Everything that can change the forecourt.
pub type Event = register(Request) | rig(Request) | ticks(Int) | restart

// Applies the event to a draft of the forecourt, waits until its edits are on disk, and returns its
// answer, which may be empty. If it fails, the edits are discarded.
pub fn change(event: Event) -> Text {
  database.change(rules.no_caller(), (state, _) => apply(edit state.forecourt, event))
}

fn apply(edit forecourt: Forecourt, event: Event) -> Text {
  claim if succeeds {
    match event {
      :register(request) => commands.obeyed(request, old forecourt, forecourt)
        and commands.register_was_heard(request, forecourt)
      :rig(request) => commands.obeyed(request, old forecourt, forecourt)
        and commands.rig_was_heard(request, forecourt)
        and not commands.is_register_work(request)
      :ticks(count) => changes.time_passed(old forecourt, forecourt, max(count, 0))
      :restart => changes.restarted(old forecourt, forecourt)
    }
  }

  claim if event is :register(request) and commands.must_accept(request, old forecourt) { succeeds }

  // **Limits.** One changes only when the register sends LIMIT to that pump.
  claim if succeeds {
    every i in 0..pump_count {
      if (old forecourt).pumps[i].limit() is some(was)
          and forecourt.pumps[i].limit() is some(now)
          and now != was {
        event is :register(request)
          and request.command == "LIMIT"
          and commands.is_for(request, i + 1)
      }
    }
  }

  // A lifetime total, or the sum that numbers a pump's sales, would have to pass 2^63.
  claim never panics except [pumps.Total.count, prelude.Slice.sum]

  match event {
    :register(request) => return register.run(edit forecourt, request)
    :rig(request) => rig.run(edit forecourt, request)
    :ticks(count) => forecourt.advance(count)
    :restart => forecourt.restart()
  }

  ""
}
