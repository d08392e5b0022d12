// Keeps a take's gear locked if gear itself is killed and the recording runs on.
//
// A lock lasts as long as any copy of its descriptor does, even one that's waiting unread in a
// socket. So the command inherits one end of a socket, and each lock is sent there. Unlike passing
// the descriptors themselves, that also works for a lock that's reclaimed after the start.
import net
import sockets
import system
import tasks
import unix
import ./messages { say }
import ./processes

// Linux's limit.
const descriptors_per_message = 253

// A full socket never drains, so there's no point in waiting longer.
const send_limit = 50ms

// The ends of an escrow's socket. They're made before the gear is claimed, so that the session's
// notes can give their `inodes`, by which /proc shows who has one open.
pub unique type SocketPair { ends: (net.Conn, net.Conn)?, pub readonly inodes: List<Int> }

pub fn SocketPair.new() -> SocketPair {
  // The runtime doesn't say which descriptors it has opened.
  earlier = processes.sockets(Process.pid())
  :ok(sender, receiver) = take Sockets.pair() else return SocketPair { ends: none, inodes: [] }
  inodes = processes.sockets(Process.pid()).filter(inode => not earlier.has(inode))
  SocketPair { ends: (sender, receiver), inodes }
}

// `sender` is none once the escrow has failed.
pub unique type Escrow { sender: net.Conn? }

// Also returns the end for the command to inherit.
pub fn Escrow.open(edit pair: SocketPair) -> (Escrow, net.Conn?) {
  if take pair.ends.take() is some((sender, receiver)) { return (Escrow { sender }, receiver) }
  warn()
  (Escrow { sender: none }, none)
}

pub spec fn was_given(file: system.FileId) -> Bool {
  any Escrow.deposit(_, files) returned _ { files.has(file) }
}

pub fn Escrow.deposit(edit self, files: [system.FileId]) {
  for batch in files.chunks(descriptors_per_message) {
    some(sender) = @sender else return
    descriptors = batch.map(file => sockets.DescriptorId.file(file))
    result = tasks.limit_waits(send_limit, () => Sockets.send_descriptors(sender, [0], descriptors))
    if result is not :sent {
      @sender = none

      // A command that closes its end, as sudo does, has given up its share in all of the locks.
      if result is not :failed(:closed | :reset) { warn() }
    }
  }
}

fn warn() {
  say("can't share the locks with the command, so some won't outlast this process if it's killed")
}
