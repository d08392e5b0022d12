// The pause between getting the gear and starting the command, in which the players sit down.
import tasks
import ./alarms { Alarms }
import ./folders { LockFolder }
import ./kit { Kit }
import ./lookout { Lookout }
import ./messages { Messages, say }

// Whether the clock has moved on by this much, and a later check has found every lock in place.
spec fn has_checked_after(length: Duration) -> Bool {
  any Clock.monotonic returned began { last Clock.monotonic returned now and now - began >= length }
    and after Clock.monotonic returned _ { last Kit.check returned [] }
}

// Returns false if a piece is lost.
pub fn count(folder: LockFolder, edit gear: Kit, length: Duration) -> Bool {
  proved require gear.is_secure()
  claim gear.pieces() == (old gear).pieces()
  claim if succeeds and result { gear.is_secure() and has_checked_after(length) }

  // The time is only counted once the announcement has been written.
  claim before watch(_, _, time) {
    time == 0s or after say returned _ { Messages.has_unsent returned false }
  }

  say(announcement(gear.pieces(), length))

  // The first watch only lasts until the announcement is out.
  watch(folder, edit gear, 0s) and watch(folder, edit gear, length)
}

// Watches the locks until the time is up and every message has been written. Returns false as soon
// as a piece is lost, and fails if there are too many files open to check one.
fn watch(folder: LockFolder, edit gear: Kit, length: Duration) -> Bool {
  proved require gear.is_secure()
  claim gear.pieces() == (old gear).pieces()
  claim if succeeds and result { gear.is_secure() and last Messages.has_unsent returned false }

  // Once the time has passed, a check of the locks has found nothing amiss.
  claim if succeeds and result { has_checked_after(length) }

  // Each loss is announced by name, unless the session stops for lack of descriptors.
  claim if succeeds {
    after Kit.check returned events {
      every event in events {
        if event is :lost(piece, _) { alarms.has_announced_loss(piece) }
      }
    }
  }

  claim if fails {
    last Kit.check returned events
      and any event in events { event is :lost(_, :failed(e)) and e.reason is :too_many }
  }

  began = Clock.monotonic()
  lookout = Lookout.new(folder.path)
  var alarms = Alarms.new()
  loop {
    invariant gear.is_secure() and not alarms.has_seen_loss()

    Messages.flush()

    // The time is read first, so that the last check covers all of it, even across a suspension.
    left = length - (Clock.monotonic() - began)
    events = gear.check(folder)

    // Running out of descriptors is the session's own doing, so it would only happen again after
    // another wait.
    for event in events {
      if event is :lost(_, :failed(e)) and e.reason is :too_many { fail e }
    }

    alarms.report_all(events, "The count-in is called off.")
    if alarms.has_seen_loss() { return false }
    if not events.is_empty() { continue }
    if left <= 0s and not Messages.has_unsent() { return true }
    tasks.limit_waits(if left > 0s { left } else { forever }, () => lookout.wait())
  }
}

fn announcement(gear: [Text], length: Duration) -> Text {
  "got {gear.join(", ")}; starting in {length.micros().ceil_div(1_000_000)}s"
}

test "the time is shown in whole seconds, rounded up" {
  (length, shown) = each((1us, "1s"), (1s, "1s"), (1s + 1us, "2s"), (1500ms, "2s"), (2m, "120s"))
  expect announcement(["gong", "recorder"], length) == "got gong, recorder; starting in {shown}"
}
