// The pause between getting the gear and starting the command, in which the players sit down.
import tasks
import ./alarms { Alarms }
import ./keepers { Keepers }
import ./kit { Kit }
import ./locks { LockFolder }
import ./lookout { Lookout }
import ./messages { say }
import ./notes { Session }
import ./pieces { Piece }
import ./waiting

// Waits for the gear and counts in, and begins again if a piece is lost before the count is over.
// Returns none if the gear is still taken after `patience`, which only the waits use up.
pub fn get_ready(
  folder: LockFolder,
  wanted: [Piece],
  session: Session,
  patience: Duration,
  asks_to_cut_in: Bool,
  length: Duration,
) -> Kit? {
  var left = patience, cuts_in = asks_to_cut_in
  if length <= 0s {
    return waiting.claim_gear(folder, wanted, session, left, edit cuts_in)
  }

  loop {
    began = Clock.monotonic()
    var gear = try waiting.claim_gear(folder, wanted, session, left, edit cuts_in)
    left -= Clock.monotonic() - began
    if count(folder, edit gear, length) { return gear }
    gear.release()
  }
}

// Watches the locks until the time is up. Returns false as soon as a piece is lost.
fn count(folder: LockFolder, edit gear: Kit, length: Duration) -> Bool {
  say(announcement(gear.holds.map(hold => hold.piece), length))
  began = Clock.monotonic()
  lookout = Lookout.new(folder.path)
  var alarms = Alarms.new()
  loop {
    // The time is read first, so that the last check covers all of it, even across a suspension.
    left = length - (Clock.monotonic() - began)
    events = gear.check(folder)
    var keepers = Keepers.new()
    for event in events {
      alarms.report(event, edit keepers, "The count-in is called off.")
    }

    if alarms.has_seen_loss() { return false }
    if left <= 0s and events.is_empty() { return true }
    if left > 0s { tasks.limit_waits(left, () => lookout.wait()) }
  }
}

fn announcement(gear: [Text], length: Duration) -> Text {
  "got {gear.join(", ")}; starting in {length.micros().ceil_div(1_000_000)}s"
}

test "the time is shown in whole seconds, rounded up" {
  (length, shown) = each((1us, "1s"), (1s, "1s"), (1s + 1us, "2s"), (1500ms, "2s"), (2m, "120s"))
  expect announcement(["gong", "recorder"], length) == "got gong, recorder; starting in {shown}"
}
