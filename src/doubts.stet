// A change is in doubt if the store can't say whether it was saved. The store then goes on showing
// the forecourt without it, though a restart may find it on the disk.
import tasks

// Doubts are counted, since one may arise while earlier ones are being settled.
pub type Tally { raised: Int = 0, settled: Int = 0 }

pub shared port Doubts = Tally { raise, count, settle_first, are_open }

const doubt_raised = tasks.Notify.new()

pub fn Tally.new() -> Tally { Tally {} }

fn Tally.raise(edit self) {
  @raised += 1
  doubt_raised.wake_all()
}

fn Tally.count(self) -> Int { @raised }
fn Tally.settle_first(edit self, count: Int) { @settled = max(@settled, count) }
fn Tally.are_open(self) -> Bool { @settled < @raised }

// A change that's on its way to the store. One of the three methods below says how it ended. If its
// task is stopped before that, nobody knows, so the cleanup leaves a doubt.
pub unique type Attempt { earlier_doubts: Int } cleanup Doubts.raise()

pub fn Attempt.new() -> Attempt { Attempt { earlier_doubts: Doubts.count() } }

// The store answers a change only once the disk agrees with it about all the earlier ones.
pub fn Attempt.was_answered(take self) {
  Doubts.settle_first(@earlier_doubts)
  @cancel_cleanup()
}

// The store turned it away, which says nothing about the earlier ones.
pub fn Attempt.had_no_effect(take self) { @cancel_cleanup() }

// The store couldn't say whether it's on the disk, so it's in doubt.
pub fn Attempt.may_have_been_saved(take self) {
  Doubts.raise()
  @cancel_cleanup()
}

// Returns false if the task is canceled first.
pub fn wait_for_one() -> Bool { doubt_raised.wait_until(forever, () => Doubts.are_open()) }
