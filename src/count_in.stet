// The pause between getting the gear and starting the command, in which the players sit down.
import tasks
import ./alarms { Alarms }
import ./keepers { Keepers }
import ./kit { Kit }
import ./locks { LockFolder }
import ./lookout { Lookout }
import ./messages { Messages, Outbox, say }
import ./notes { Session }
import ./pieces { Piece }
import ./waiting

// Waits for the gear and counts in, and begins again if a piece is lost before the count is over.
// Returns none if the gear is still taken after `patience`, which only the waits use up.
pub fn get_ready(
  folder: LockFolder,
  wanted: [Piece],
  session: Session,
  patience: Duration,
  asks_to_cut_in: Bool,
  length: Duration,
) -> Kit? {
  var left = patience, cuts_in = asks_to_cut_in
  if length <= 0s {
    return waiting.claim_gear(folder, wanted, session, left, edit cuts_in)
  }

  var outbox = Outbox.open()
  loop {
    began = Clock.monotonic()
    var gear = try waiting.claim_gear(folder, wanted, session, left, edit cuts_in)
    left -= Clock.monotonic() - began
    is_ready = with Messages = edit outbox { count(folder, edit gear, length) }
    if is_ready { return gear }

    // The news of the loss may be slow to be read, so the gear goes back first.
    gear.release()
    outbox.drain()
  }
}

// Returns false if a piece is lost.
fn count(folder: LockFolder, edit gear: Kit, length: Duration) -> Bool {
  say(announcement(gear.holds.map(hold => hold.piece), length))

  // The players' time only begins once the announcement is out.
  watch(folder, edit gear, 0s) and watch(folder, edit gear, length)
}

// Watches the locks until the time is up and every message has been written. Returns false as soon
// as a piece is lost.
fn watch(folder: LockFolder, edit gear: Kit, length: Duration) -> Bool {
  began = Clock.monotonic()
  lookout = Lookout.new(folder.path)
  var alarms = Alarms.new()
  loop {
    Messages.flush()

    // The time is read first, so that the last check covers all of it, even across a suspension.
    left = length - (Clock.monotonic() - began)
    events = gear.check(folder)
    var keepers = Keepers.new()
    for event in events {
      alarms.report(event, edit keepers, "The count-in is called off.")
    }

    if alarms.has_seen_loss() { return false }
    if not events.is_empty() { continue }
    if left <= 0s and not Messages.has_unsent() { return true }
    tasks.limit_waits(if left > 0s { left } else { forever }, () => lookout.wait())
  }
}

fn announcement(gear: [Text], length: Duration) -> Text {
  "got {gear.join(", ")}; starting in {length.micros().ceil_div(1_000_000)}s"
}

test "the time is shown in whole seconds, rounded up" {
  (length, shown) = each((1us, "1s"), (1s, "1s"), (1s + 1us, "2s"), (1500ms, "2s"), (2m, "120s"))
  expect announcement(["gong", "recorder"], length) == "got gong, recorder; starting in {shown}"
}
