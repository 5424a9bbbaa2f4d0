// The disk that the server has in a scene, and the ways in which it can fail.
import system { OpenFile }
import server/scenarios { DiskFault }

// A broken disk takes writes, but can neither sync nor truncate. So the next run finds a change
// that this one couldn't save.
pub type DiskState = healthy | slow(Duration) | full | cannot_sync | cannot_truncate | broken

// The scene fails if the server never meets the delay or the failed write or sync, unless that's
// `optional`.
pub fn set_disk(disk: DiskState, optional: Bool = false) {
  fault: DiskFault = match disk {
    :healthy | :cannot_truncate => :ok
    :slow(delay) => :slow(delay)
    :full => :full
    :cannot_sync | :broken => :error
  }

  scenarios.set_disk_fault(fault, optional)
  Truncating.set(disk is not :cannot_truncate | :broken)
}

pub type Switch { is_on: Bool = true }

pub shared port Truncating = Switch { set, works }

pub fn Switch.new() -> Switch { Switch {} }
fn Switch.set(edit self, is_on: Bool) { @is_on = is_on }
fn Switch.works(self) -> Bool { @is_on }

// A scene's own disk can fail to sync, but it always truncates, so the store can take back a change
// that it couldn't sync. This one stands in front of it, and can refuse that too.
pub data FaultyDisk {}

pub FaultyDisk is Disk {
  fn truncate_and_reopen(self, file: OpenFile, size: Int) -> Disk.truncate_and_reopen {
    if Truncating.works() { Disk.truncate_and_reopen(file, size) } else { :failed(:other) }
  }

  fn resize(self, file: OpenFile, size: Int) -> Disk.resize {
    if Truncating.works() { Disk.resize(file, size) } else { :failed(:other) }
  }

  forward open, open_like, open_to_change, open_above, save_target, draft, draft_in_turn, draft_like
  forward create_to_replace, publish, copy_range, read_at, read_at_yielding, write_at, sync
  forward sync_yielding, reserve, size, stat_file, lock, is_locked, sync_parent, unlink, keep_open
  forward free_space, close, real_path
}
