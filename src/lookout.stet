// Says when it's time to check the locks. A waiter may take a piece as soon as its file has gone,
// so the system is asked to report that at once. It can't on every disk, or when it has run out of
// watches, so the locks are also checked at a short interval.
import tasks
import unix

const check_interval = 250ms

pub unique type Lookout { folder: Path, watcher: unix.Watcher? }

pub fn Lookout.new(folder: Path) -> Lookout {
  Lookout { folder, watcher: if take Watch.open() is :ok(watcher) { watcher } else { none } }
}

// Waits until a name may have gone from the folder, or the interval is over.
pub fn Lookout.wait(self) {
  tasks.limit_waits(check_interval, () => {
    if not @hears_of_removal() { _ = tasks.sleep(forever) }
  })
}

// Returns false if the wait ends first, or the folder can't be watched.
fn Lookout.hears_of_removal(self) -> Bool {
  some(watcher) = @watcher else return false

  // The path may lead to a new folder by now. Adding the same one again does nothing.
  if Watch.add(watcher, @folder) is not :ok(_) { return false }
  while Watch.read(watcher) is :ok(changes) {
    if changes.any(change => may_displace_lock(change.kind)) { return true }
  }

  false
}

// Sessions write to the files and close them all the time, and mustn't keep waking each other.
table may_displace_lock(kind: unix.ChangeKind) -> Bool {
  :removed or :moved_away or :moved_here or :watch_ended or :events_lost          => true
  :created or :written or :closed_after_write or :metadata_changed or :unreadable => false
}
