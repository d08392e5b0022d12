// Tells the engineer what has happened to their locks.
import ./holds { Cause, Event }
import ./kit { Kit }
import ./messages { say }
import ./pieces { Piece }
import ./wording { Describer }

// A recorder's own output soon scrolls one message away.
const reminder_interval = 30s

// `ever_lost` includes the pieces that have been regained since.
pub type Alarms { ever_lost: List<Piece>, last_raised: MonotonicTime }

pub fn Alarms.new() -> Alarms { Alarms { ever_lost: [], last_raised: Clock.monotonic() } }

pub fn Alarms.has_seen_loss(self) -> Bool { not @ever_lost.is_empty() }

// Whether the engineer has been told that this piece is lost.
pub spec fn has_announced_loss(piece: Piece) -> Bool {
  any say(message) returned _ { message.starts_with("*** LOST {piece} *** ") }
}

// `sequel` says what follows from a loss.
pub fn Alarms.report_all(edit self, events: [Event], sequel: Str) {
  claim every event in events {
    if event is :lost(piece, _) { has_announced_loss(piece) }
  }

  claim @has_seen_loss()
    == ((old self).has_seen_loss() or any event in events { event is :lost(_, _) })

  var describer = Describer.new()
  for at, event in events {
    invariant @has_seen_loss()
      == ((old self).has_seen_loss() or any done in events[..at] { done is :lost(_, _) })
    invariant every done in events[..at] {
      if done is :lost(piece, _) { has_announced_loss(piece) }
    }

    @report(event, edit describer, sequel)
  }
}

fn Alarms.report(edit self, event: Event, edit describer: Describer, sequel: Str) {
  claim if event is :lost(piece, _) { has_announced_loss(piece) }
  claim @has_seen_loss() == ((old self).has_seen_loss() or event is :lost(_, _))

  match event {
    :reclaimed(piece, placement) =>
      say("the lock file of {piece} was {placement.name}; reclaimed it")
    :regained(piece) => say("got {piece} back")
    :lost(piece, cause) => {
      @ever_lost.push_unique(piece)
      @raise("LOST {piece}", "{describe(cause, edit describer)}. {sequel}")
    }
  }
}

pub fn Alarms.remind(edit self, gear: Kit) {
  if Clock.monotonic() - @last_raised < reminder_interval { return }
  lost = gear.lost_pieces()
  if not lost.is_empty() {
    @raise("STILL WITHOUT {lost.join(", ")}", "The take goes on.")
  }
}

pub fn Alarms.sum_up(edit self) {
  if @ever_lost.is_empty() { return }
  @raise("CHECK THIS TAKE", "It was without {@ever_lost.join(", ")} for some of the time.")
}

fn Alarms.raise(edit self, headline: Str, detail: Str) {
  say("*** {headline} *** {detail}")
  @last_raised = Clock.monotonic()
}

fn describe(cause: Cause, edit describer: Describer) -> Text {
  match cause {
    :taken(:free) => "Its lock file vanished, and others keep getting to the new one first"
    :taken(state) => "Its lock file vanished, and it's now {describer.describe(state, Clock.now())}"
    :used_meanwhile(note) =>
      "Its lock file vanished, and {note.session.describe()} has used it since"
    :failed(e) => "Its lock file can't be used ({e.unquoted()})"
  }
}
