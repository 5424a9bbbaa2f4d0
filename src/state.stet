// The saved data, and the one way to change it.
import server/rules
import server/saved_state
import server/store
import ./changes
import ./forecourts { Forecourt }

pub type State { forecourt: Forecourt = Forecourt {} }

pub State is store.Tables

pub State is saved_state.Stored {
  // This is proved of every change, and costs nothing as the server runs.
  fn rules(before: State, after: State, edit _tx: saved_state.Tx) {
    proved require changes.keeps_rules(before.forecourt, after.forecourt)
  }
}

pub const database = saved_state.Database<State>.new()

// Returns the forecourt as it is on disk.
pub fn saved() -> Forecourt { database.state().forecourt }

// Runs `apply` on a draft of the forecourt, and waits until its edits are on disk. If it fails,
// they're discarded.
pub fn change<T: Copy + Owned, E: Copy + Owned>(
  apply: pure fn(edit Forecourt) -> T fails E uses nothing,
) -> T {
  database.change(rules.no_caller(), (state, _) => apply(edit state.forecourt))
}
