// The pause between getting the gear and starting the command, in which the players sit down.
import tasks
import ./alarms { Alarms }
import ./ancestry
import ./folders { LockFolder }
import ./kit { Kit }
import ./lookout { Lookout }
import ./messages { Messages, Outbox, say }
import ./notes { Session }
import ./pieces { Piece }
import ./waiting

// Waits for the gear and counts in, and begins again if a piece is lost before the count is over.
// Returns none if the gear is still taken after `patience`, which only the waits use up.
pub fn get_ready(
  folder: LockFolder,
  wanted: [Piece],
  session: Session,
  patience: Duration,
  asks_to_cut_in: Bool,
  length: Duration,
) -> Kit? {
  claim if succeeds and result is some(gear) { gear.pieces() == wanted and gear.is_secure() }

  // The last time that it got the gear was followed by a whole count-in.
  claim if succeeds and result is not none and length > 0s {
    after waiting.claim_gear returned _ {
      last count(_, _, counted) returned true and counted == length
    }
  }

  // With no count-in, it's just a wait.
  claim if length <= 0s { count never called and waiting.claim_gear.calls.size == 1 }

  // It only cuts in if it was asked to, or was found to be part of a take.
  claim before kit.try_claim(_, _, _, cuts) {
    if asks_to_cut_in { cuts } else { not cuts or ancestry.is_inside_take returned true }
  }

  // It only waits again once it has put back all of its gear.
  claim before waiting.claim_gear(_, _, _, _, _) {
    after count returned _ { Kit.release returned _ }
  }

  var left = patience, cuts_in = asks_to_cut_in
  if length <= 0s {
    return waiting.claim_gear(folder, wanted, session, left, edit cuts_in)
  }

  var outbox = Outbox.open()
  loop {
    began = Clock.monotonic()
    var gear = try waiting.claim_gear(folder, wanted, session, left, edit cuts_in)
    left -= Clock.monotonic() - began
    is_ready = with Messages = edit outbox { count(folder, edit gear, length) }
    if is_ready { return gear }

    // The news of the loss may be slow to be read, so the gear goes back first.
    gear.release()
    outbox.drain()
  }
}

// Whether the clock has moved on by this much, and a later check has found every lock in place.
spec fn has_checked_after(length: Duration) -> Bool {
  any Clock.monotonic returned began { last Clock.monotonic returned now and now - began >= length }
    and after Clock.monotonic returned _ { last Kit.check returned [] }
}

// Returns false if a piece is lost.
fn count(folder: LockFolder, edit gear: Kit, length: Duration) -> Bool {
  proved require gear.is_secure()
  claim gear.pieces() == (old gear).pieces()
  claim if succeeds and result { gear.is_secure() and has_checked_after(length) }

  // The time is only counted once the announcement has been written.
  claim before watch(_, _, time) {
    time == 0s or after say returned _ { Messages.has_unsent returned false }
  }

  say(announcement(gear.pieces(), length))

  // The first watch only lasts until the announcement is out.
  watch(folder, edit gear, 0s) and watch(folder, edit gear, length)
}

// Watches the locks until the time is up and every message has been written. Returns false as soon
// as a piece is lost, and fails if there are too many files open to check one.
fn watch(folder: LockFolder, edit gear: Kit, length: Duration) -> Bool {
  proved require gear.is_secure()
  claim gear.pieces() == (old gear).pieces()
  claim if succeeds and result { gear.is_secure() and last Messages.has_unsent returned false }

  // Once the time has passed, a check of the locks has found nothing amiss.
  claim if succeeds and result { has_checked_after(length) }

  // Each loss is announced by name, unless the session stops for lack of descriptors.
  claim if succeeds {
    after Kit.check returned events {
      every event in events {
        if event is :lost(piece, _) { alarms.has_announced_loss(piece) }
      }
    }
  }

  claim if fails {
    last Kit.check returned events
      and any event in events { event is :lost(_, :failed(e)) and e.reason is :too_many }
  }

  began = Clock.monotonic()
  lookout = Lookout.new(folder.path)
  var alarms = Alarms.new()
  loop {
    invariant gear.is_secure() and not alarms.has_seen_loss()

    Messages.flush()

    // The time is read first, so that the last check covers all of it, even across a suspension.
    left = length - (Clock.monotonic() - began)
    events = gear.check(folder)

    // Running out of descriptors is the session's own doing, so it would only happen again after
    // another wait.
    for event in events {
      if event is :lost(_, :failed(e)) and e.reason is :too_many { fail e }
    }

    alarms.report_all(events, "The count-in is called off.")
    if alarms.has_seen_loss() { return false }
    if not events.is_empty() { continue }
    if left <= 0s and not Messages.has_unsent() { return true }
    tasks.limit_waits(if left > 0s { left } else { forever }, () => lookout.wait())
  }
}

fn announcement(gear: [Text], length: Duration) -> Text {
  "got {gear.join(", ")}; starting in {length.micros().ceil_div(1_000_000)}s"
}

test "the time is shown in whole seconds, rounded up" {
  (length, shown) = each((1us, "1s"), (1s, "1s"), (1s + 1us, "2s"), (1500ms, "2s"), (2m, "120s"))
  expect announcement(["gong", "recorder"], length) == "got gong, recorder; starting in {shown}"
}
