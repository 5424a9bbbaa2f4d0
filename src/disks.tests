// A scene's own disk can fail to sync, but it always truncates, so the store can take back a change
// that it couldn't sync. This one stands in front of it, and can refuse that too.
import system { OpenFile }

pub type Switch { is_on: Bool = true }

pub shared port Truncating = Switch { set, works }

pub fn Switch.new() -> Switch { Switch {} }
fn Switch.set(edit self, is_on: Bool) { @is_on = is_on }
fn Switch.works(self) -> Bool { @is_on }

pub data FaultyDisk {}

pub FaultyDisk is Disk {
  fn truncate_and_reopen(self, file: OpenFile, size: Int) -> Disk.truncate_and_reopen {
    if Truncating.works() { Disk.truncate_and_reopen(file, size) } else { :failed(:other) }
  }

  fn resize(self, file: OpenFile, size: Int) -> Disk.resize {
    if Truncating.works() { Disk.resize(file, size) } else { :failed(:other) }
  }

  forward open, open_like, open_to_change, open_above, save_target, draft, draft_in_turn, draft_like
  forward create_to_replace, publish, copy_range, read_at, read_at_yielding, write_at, sync
  forward sync_yielding, reserve, size, stat_file, lock, is_locked, sync_parent, unlink, keep_open
  forward free_space, close, real_path
}
