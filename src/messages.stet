// What gear says for itself. It all goes to standard error, since the output is the command's.
import exec
import net
import printf
import unix

pub port Messages {
  send(line: Str)

  // Whether a message is still waiting to be written.
  has_unsent() readonly -> Bool

  // Writes as much of what's waiting as it can.
  flush()
}

default Messages = Direct {}

pub fn say(message: Str) {
  claim Messages.send("gear: {printf.replace_control_chars(message)}\n") called

  Messages.send("gear: {printf.replace_control_chars(message)}\n")
}

// If this fails, there's nowhere left to say so.
fn write_and_wait(bytes: [u8]) { _ = Stderr.write(bytes) }

type Direct {}

Direct is Messages {
  fn send(self, line: Str) { write_and_wait(line) }
  fn has_unsent(self) -> Bool { false }
  fn flush(self) {}
}

// Holds messages until it's flushed, and then for as long as standard error is stalled, as by
// Ctrl-S or a pager, so that a session's locks are still watched meanwhile.
pub type Outbox { stream: net.ConnId?, unsent: List<u8> }

pub fn Outbox.open() -> Outbox {
  stream = if Exec.standard_stream(:error) is :ok(opened) { some(opened) } else { none }
  Outbox { stream, unsent: [] }
}

pub Outbox is Messages {
  fn send(edit self, line: Str) {
    claim @unsent == old @unsent + line.bytes

    @unsent.extend(line)
  }

  fn has_unsent(self) -> Bool { not @unsent.is_empty() }
  fn flush(edit self) {
    // Only the bytes that have been written leave the outbox.
    claim (old @unsent).is_empty()
      or Stderr.write(old @unsent) called
      or any Net.write_some(_, bytes) returned :sent(count) {
        bytes == old @unsent and @unsent == bytes[count..]
      }

    if @unsent.is_empty() { return }
    if @stream is some(stream) and Net.write_some(stream, @unsent) is :sent(count) {
      @unsent.remove_range(0, count)
    } else {
      @drain()
    }
  }
}

// Writes the rest, however long that takes.
pub fn Outbox.drain(edit self) {
  claim (old @unsent).is_empty() or Stderr.write(old @unsent) called

  if not @unsent.is_empty() { write_and_wait(@unsent) }
  @unsent.clear()
}
