// The pause between getting the gear and starting the command, in which the players sit down.
import tasks
import ./kit { Kit }
import ./messages { say }

pub fn run(gear: Kit, length: Duration) {
  say(announcement(gear.holds.map(hold => hold.piece), length))
  _ = tasks.sleep(length)
}

fn announcement(gear: [Text], length: Duration) -> Text {
  "got {gear.join(", ")}; starting in {length.micros().ceil_div(1_000_000)}s"
}

test "the time is shown in whole seconds, rounded up" {
  (length, shown) = each((1us, "1s"), (1s, "1s"), (1s + 1us, "2s"), (1500ms, "2s"), (2m, "120s"))
  expect announcement(["gong", "recorder"], length) == "got gong, recorder; starting in {shown}"
}
