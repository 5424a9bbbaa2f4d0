import sim
import tasks

with Doubts = Tally()

fn leave_a_doubt() { Attempt().may_have_been_saved() }

test "a doubt lasts until a later change is answered" {
  Attempt().had_no_effect()
  expect not Doubts.are_open()
  leave_a_doubt()
  Attempt().had_no_effect()
  expect Doubts.are_open()
  Attempt().was_answered()
  expect not Doubts.are_open()
}

test "a change that began before a doubt neither settles it nor brings it back" {
  first = Attempt()
  second = Attempt()
  leave_a_doubt()
  first.was_answered()
  expect Doubts.are_open()

  Attempt().was_answered()
  second.was_answered()
  expect not Doubts.are_open()
}

test "a change whose ending is never told is in doubt" {
  _ = Attempt()
  expect Doubts.are_open()
}

test "a change whose task is stopped is in doubt" {
  sim.allow_panics(1)
  tasks.isolated(() => {
    attempt = Attempt()
    if not Doubts.are_open() { panic("stopped") }
    attempt.was_answered()
  }) catch _ {}

  expect Doubts.are_open()
}
