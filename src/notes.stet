// The note that a session writes in a file that it has locked. A note is shown to people, and gives
// the session's place in line. It has no say in whether a piece is free.
import json { Json }
import printf
import ./pieces { Piece }

// `escrow` has the inodes of the sockets that keep the session's locks if it's killed. It's none in
// the note of an earlier release, whose sessions had no pulse either.
// `asked` is when its `gear run` began. It's none in a release from before there were turns.
// `bystanders` has the numbers of the children that gear began with, and of their groups.
pub data Session is Json {
  name: Text,
  pid: Int,
  host: Text,
  escrow: List<Int>? = none,
  asked: Moment? = none,
  bystanders: List<Int> = [],
}

// Only a session that's waiting lists what it `wants`.
pub data Note is Json { session: Session, since: Moment, wants: List<Piece> = [] }

// A session's place in the order of asking. The host and the pid break a tie.
pub data Place { asked: Moment, host: Text, pid: Int }

Place is Ordered

// An earlier release didn't say when it asked, so the date of its note stands in for that.
pub fn Note.place(self) -> Place {
  Place { asked: @session.asked else @since, host: @session.host, pid: @session.pid }
}

pub fn Note.encode(self) -> Text { json.encode(self) + "\n" }

pub fn decode(contents: [u8]) -> Note? { json.try_decode<Note>(try contents.utf8()) }

// Anyone may have written the note, so this is made safe for a terminal.
pub fn Session.describe(self) -> Text {
  printf.replace_control_chars("{@name} (pid {@pid} on {@host})")
}

// Returns a phrase such as "Ayu (pid 41 on booth) for 1m5s".
pub fn Note.describe(self, now: Moment) -> Text { "{@session.describe()} for {@age(now)}" }

// Like `describe`, for a session that has been killed and has left these processes.
pub fn Note.describe_killed(self, pids: [Int], now: Moment) -> Text {
  listed = if pids.is_empty() { "" } else { "pid {pids.map(pid => "{pid}").join(", ")} " }
  left = "what {@session.name}'s killed session left running ({listed}on {@session.host})"
  "{printf.replace_control_chars(left)} for {@age(now)}"
}

fn Note.age(self, now: Moment) -> Text {
  // The writer's clock may be ahead of this one.
  seconds = max((now - @since).seconds(), 0)
  if seconds < 60 { return "{seconds}s" }
  minutes = seconds / 60
  if minutes < 60 { "{minutes}m{seconds % 60}s" } else { "{minutes / 60}h{minutes % 60}m" }
}

test "a note reads back" (session: Session) {
  note = Note { session, since: Moment.from_seconds(1_800_000_000) }
  expect decode(note.encode()) == note
}

test "sessions are ordered by when they asked, and a tie by host and then pid" {
  start = Moment.epoch()
  places = [(0us, "c", 9), (1us, "a", 5), (1us, "b", 2), (1us, "b", 10)].map(
    ((delay, host, pid)) => {
      session = Session { name: "Ayu", pid, host, asked: start + delay }
      written = Note { session, since: start + 1h - delay }.encode()
      (decode(written) else panic("it reads back")).place()
    }
  )

  for at in 1..places.size { expect places[at - 1] < places[at] }
}

test "a note is shown with its age, and can't control the terminal" {
  start = Moment.epoch()
  note = Note { session: Session { name: "Ayu\n", pid: 41, host: "booth" }, since: start }
  expect note.describe(start + 65.4s) == "Ayu� (pid 41 on booth) for 1m5s"
  expect note.describe(start + 26h + 5m).ends_with(" for 26h5m")
  expect note.describe(start - 1h).ends_with(" for 0s")
}

test "a killed session's note is shown with the pids that it left, if any" {
  start = Moment.epoch()
  note = Note { session: Session { name: "Ayu\n", pid: 41, host: "booth" }, since: start }
  left = "what Ayu�'s killed session left running"
  expect note.describe_killed([7779, 7780], start + 1s) == "{left} (pid 7779, 7780 on booth) for 1s"
  expect note.describe_killed([], start + 1s) == "{left} (on booth) for 1s"
}
