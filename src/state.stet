// The saved data, the one way to read it and the one way to change it.
import error
import tasks
import server/rules
import server/saved_state
import server/store
import ./changes
import ./commands
import ./doubts { Doubts }
import ./forecourts { Forecourt, pump_count }
import ./pumps
import ./refusal { Refusal }
import ./register
import ./rig
import ./wire { Request }

const retry_interval = 100ms

pub type State { forecourt: Forecourt = Forecourt {} }

pub State is store.Tables

pub State is saved_state.Stored {
  // This is proved of every change, and costs nothing as the server runs.
  fn rules(before: State, after: State, edit _tx: saved_state.Tx) {
    proved require changes.keeps_rules(before.forecourt, after.forecourt)
  }
}

pub const database = saved_state.Database<State>.new()

// A query has no answer, since a restart might find another forecourt on the disk.
pub data InDoubt {}

// Answers from the forecourt that's on disk, or returns none if the request isn't a query.
pub fn query(request: Request) -> Text? {
  answer = try register.query(database.state().forecourt, request)
  if Doubts.are_open() { fail InDoubt {} }
  answer
}

// Everything that can change the forecourt, and a probe of the store, which changes nothing.
pub type Event = register(Request) | rig(Request) | ticks(Int) | restart | probe

// Applies the event to a draft of the forecourt, waits until its edits are on disk, and returns its
// answer, which may be empty. If it fails, the edits are discarded or else left in doubt.
pub fn change(event: Event) -> Text {
  attempt = doubts.Attempt()
  answer = database.change(
    rules.no_caller(),
    (state, _) => apply(edit state.forecourt, event),
  ) catch e {
    match e {
      Refusal(_) => attempt.was_answered()
      error.Error(failure) if failure.had_no_effect() => attempt.had_no_effect()
      error.Error(_) => attempt.may_have_been_saved()
    }

    fail e
  }

  attempt.was_answered()
  answer
}

// Runs until it's canceled. A doubt lasts until the store answers a change, and no other may come.
pub fn settle_doubts() {
  while doubts.wait_for_one() {
    if not probe_store() and tasks.sleep(retry_interval) is not :woke { return }
  }
}

// Returns whether the store answered, which settles the doubts so far. A probe writes nothing, so
// it gets through even if the disk is full by then.
fn probe_store() -> Bool {
  _ = change(:probe) catch _ { return false }
  true
}

fn apply(edit forecourt: Forecourt, event: Event) -> Text {
  claim if succeeds {
    match event {
      :register(request) => commands.obeyed(request, old forecourt, forecourt)
        and commands.register_was_heard(request, forecourt)
      :rig(request) => commands.obeyed(request, old forecourt, forecourt)
        and commands.rig_was_heard(request, forecourt)
        and not commands.is_register_work(request)
      :ticks(count) => changes.time_passed(old forecourt, forecourt, max(count, 0))
      :restart => changes.restarted(old forecourt, forecourt)
      :probe => forecourt == old forecourt
    }
  }

  claim if event is :register(request) and commands.must_accept(request, old forecourt) { succeeds }

  // **Limits.** One changes only when the register sends LIMIT to that pump.
  claim if succeeds {
    every i in 0..pump_count {
      if (old forecourt).pumps[i].limit() is some(was)
          and forecourt.pumps[i].limit() is some(now)
          and now != was {
        event is :register(request)
          and request.command == "LIMIT"
          and commands.is_for(request, i + 1)
      }
    }
  }

  // A lifetime total, or the sum that numbers a pump's sales, would have to pass 2^63.
  claim never panics except [pumps.Total.count, prelude.Slice.sum]

  match event {
    :register(request) => return register.run(edit forecourt, request)
    :rig(request) => rig.run(edit forecourt, request)
    :ticks(count) => forecourt.advance(count)
    :restart => forecourt.restart()
    :probe => {}
  }

  ""
}
