// Keeps a take's gear locked if gear itself is killed and the recording runs on.
//
// A lock lasts as long as any copy of its descriptor does, even one that's waiting unread in a
// socket. So the command inherits one end of a socket, and each lock is sent there. Unlike passing
// the descriptors themselves, that also works for a lock that's reclaimed after the start.
// A session inside a take hands on the ends that it inherited, along with its own.
import exec
import net
import sockets
import system
import tasks
import unix
import ./messages { say }
import ./processes

// The command gets its own session's end here, and those of the outer sessions just below, nearest
// first. That's clear of the numbers that scripts choose, and under even a tight ulimit. The
// runtime closes the descriptors between the standard streams and these for the command.
const last_descriptor = 47
const lowest_descriptor = 10

// Linux's limit.
const descriptors_per_message = 253

// A full socket never drains, so there's no point in waiting longer.
const send_limit = 50ms

// The ends of an escrow's socket. They're made before the gear is claimed, so that the session's
// notes can give their `inodes`, by which /proc shows who has one open. `outer` has the ends that
// this session inherited, outermost first.
pub unique type SocketPair {
  ends: (net.Conn, net.Conn)?,
  pub readonly inodes: List<Int>,
  outer: List<net.Conn>,
}

pub fn SocketPair.new() -> SocketPair {
  outer = inherited_ends()

  // The runtime doesn't say which descriptors it has opened.
  earlier = processes.socket_inodes(Process.pid())
  :ok(sender, receiver) = take Sockets.pair()
    else return SocketPair { ends: none, inodes: [], outer }
  inodes = processes.socket_inodes(Process.pid()).filter(inode => not earlier.has(inode))
  SocketPair { ends: (sender, receiver), inodes, outer }
}

// Any above `last_descriptor` reach the command as they are.
fn inherited_ends() -> List<net.Conn> {
  var ends = List<net.Conn>()
  for socket in processes.sockets(Process.pid()).sorted_by(found => found.descriptor) {
    if not (socket.holds_files and 2 < socket.descriptor <= last_descriptor) { continue }
    if take Exec.inherited(system.any_setting("{socket.descriptor}")) is :ok(end) { ends.push(end) }
  }

  ends
}

// `sender` is none once the escrow has failed.
pub unique type Escrow { sender: net.Conn? }

// The `ends` that the command inherits, as consecutive descriptors. Drop it once the command has
// started, which closes gear's copy of its `own_end`.
pub unique type Inheritance { pub readonly ends: List<net.ConnId>, own_end: net.Conn? }

pub fn Inheritance.first_descriptor(self) -> Int { last_descriptor + 1 - @ends.size }

// Returns an escrow that has these locks, and what the command has to inherit to keep them.
pub fn Escrow.open(edit pair: SocketPair, files: [system.FileId]) -> (Escrow, Inheritance) {
  var escrow = Escrow { sender: none }, own_end: net.Conn? = none
  if take pair.ends.take() is some((sender, receiver)) {
    escrow.sender = sender
    own_end = receiver
  } else {
    warn()
  }

  escrow.deposit(files)
  var ends = escrow.hand_on(pair.outer)
  if own_end is some(end) { ends.push(end.id()) }
  (escrow, Inheritance { ends, own_end })
}

// Returns the outer sessions' ends for the command to inherit. Any that there's no descriptor for
// are put in this escrow, where they keep their locks just as well, but /proc doesn't show them.
fn Escrow.hand_on(edit self, outer: [net.Conn]) -> List<net.ConnId> {
  ends = outer.map(end => end.id())
  excess = max(ends.size - (last_descriptor - lowest_descriptor), 0)
  @send(ends[..excess].map(end => sockets.DescriptorId.stream(end)))
  copy ends[excess..]
}

pub spec fn was_given(file: system.FileId) -> Bool {
  any Escrow.deposit(_, files) returned _ { files.has(file) }
}

pub fn Escrow.deposit(edit self, files: [system.FileId]) {
  @send(files.map(file => sockets.DescriptorId.file(file)))
}

fn Escrow.send(edit self, descriptors: [sockets.DescriptorId]) {
  for batch in descriptors.chunks(descriptors_per_message) {
    some(sender) = @sender else return
    result = tasks.limit_waits(send_limit, () => Sockets.send_descriptors(sender, [0], batch))
    if result is not :sent {
      @sender = none

      // A command that closes its end, as sudo does, has given up its share in all of the locks.
      if result is not :failed(:closed | :reset) { warn() }
    }
  }
}

fn warn() {
  say("can't share the locks with the command, so some won't outlast this process if it's killed")
}
