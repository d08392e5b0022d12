// What /proc says about processes. Any of them may end while it's being looked at.
import io
import unix

// `stopped_by` is none if the system doesn't say, as for a process under sudo.
pub data ProcessStat {
  is_stopped: Bool,
  stopped_by: unix.SignalKind?,
  parent: Int,
  group: Int,
  session: Int,
}

pub fn host_name() -> Text {
  if Process.host_name() is :ok(host) { host } else { "an unknown host" }
}

// Returns every process that can be seen.
pub fn all() -> List<Int> { numbers_in("/proc") }

// A Unix socket. It `holds_files` if descriptors have been sent to it and not read.
pub data Socket { descriptor: Int, inode: Int, holds_files: Bool }

pub fn socket_inodes(pid: Int) -> List<Int> { sockets(pid).map(socket => socket.inode) }

// Returns the sockets that a process has open, unless it's another user's.
pub fn sockets(pid: Int) -> List<Socket> {
  // The threads share their descriptors, but one that has ended lists none.
  for thread in numbers_in("/proc/{pid}/task") {
    // The runtime won't read the links in fd/.
    folder: Path = "/proc/{pid}/task/{thread}/fdinfo"
    descriptors = numbers_in(folder)
    if descriptors.is_empty() { continue }
    return descriptors.filter_map(number => {
      parse_socket(number, io.read("{folder}/{number}")) catch _ { none }
    })
  }

  []
}

// Only a Unix socket has scm_fds. Another kind of file may have the same inode number.
fn parse_socket(descriptor: Int, info: [u8]) -> Socket? {
  unread = try field(info, "scm_fds:")
  Socket { descriptor, inode: try field(info, "ino:")?.to_int(), holds_files: unread != "0" }
}

// Returns the rest of the line that begins with `label`.
fn field(lines: [u8], label: Str) -> [u8]? {
  for line in lines.split('\n') {
    if line.strip_prefix(label) is some(value) { return value.trim() }
  }

  none
}

fn numbers_in(folder: Path) -> List<Int> {
  names = io.list_names(folder) catch _ { return [] }
  names.filter_map(name => name.to_int())
}

// Returns none if the process has gone, or is hidden.
pub fn stat(pid: Int) -> ProcessStat? {
  parse_stat(io.read("/proc/{pid}/stat")) catch _ { none }
}

// Whether a process ignores SIGHUP, as it does under nohup.
pub fn ignores_hangups(pid: Int) -> Bool {
  status = io.read("/proc/{pid}/status") catch _ { return false }
  for line in status.split('\n') {
    // This is a mask in hex, whose lowest bit is SIGHUP's.
    mask = line.strip_prefix("SigIgn:") else continue
    return mask.last()?.to_digit(16) is some(digit) and digit % 2 == 1
  }

  false
}

// Returns the children of a process, their children and so on, each after its parent.
pub fn descendants(pid: Int) -> List<Int> {
  var found = List<Int>(), unvisited = children(pid)
  while unvisited.pop() is some(next) {
    found.push(next)
    unvisited.append(children(next))
  }

  found
}

// Returns a process, its parent and so on, as far as they can be seen.
pub fn lineage(pid: Int) -> Map<Int, ProcessStat> {
  var found = Map<Int, ProcessStat>(), next = pid
  while not found.has(next) and stat(next) is some(known) {
    found[next] = known
    next = known.parent
  }

  found
}

// Returns the numbers of these processes, and of their groups.
pub fn with_groups(pids: [Int]) -> List<Int> { pids + pids.filter_map(pid => stat(pid)?.group) }

// Each thread has children of its own.
pub fn children(pid: Int) -> List<Int> {
  var found = List<Int>()
  for thread in numbers_in("/proc/{pid}/task") {
    pids = io.read("/proc/{pid}/task/{thread}/children") catch _ { continue }
    found.append(pids.words().filter_map(word => word.to_int()))
  }

  found
}

// The line begins "PID (NAME) STATE PARENT GROUP SESSION", and the name may hold any bytes. Its
// 52nd field has the signal that stopped the process.
fn parse_stat(line: [u8]) -> ProcessStat? {
  fields = (try line.cut_last(')').1).words().list()
  [state, parent, group, session, ..] = fields else return none
  is_stopped = state == "T"
  signal = if is_stopped { fields.get(52 - 3)?.to_int() } else { none }
  ProcessStat {
    is_stopped,
    stopped_by: if signal is some(number) { unix.SignalKind.of_number(number) } else { none },
    parent: try parent.to_int(),
    group: try group.to_int(),
    session: try session.to_int(),
  }
}

expect parse_socket(47, "pos:\t0\nflags:\t02\nmnt_id:\t10\nino:\t1899\nscm_fds: 1\n")
  == Socket { descriptor: 47, inode: 1899, holds_files: true }

expect parse_socket(47, "pos:\t0\nflags:\t02\nmnt_id:\t20\nino:\t1899\n") is none

expect parse_stat("77 (a) R 1 2 (b) S 40 41 42 0 -1")
  == ProcessStat { is_stopped: false, stopped_by: none, parent: 40, group: 41, session: 42 }

expect parse_stat("77 (rec) T 40 41 42") is some(ProcessStat { is_stopped: true, .. })
expect parse_stat("77 (rec) S") is none

test "a real line says which signal stopped its process" {
  line = "10829 (python3) T 10828 10828 10825 34817 10826 4194304 1969 0 1 0 3 0 0 0 20 0 2 0 "
    + "30925 92475392 3370 18446744073709551615 94057157812224 94057157812565 140733498222976 "
    + "0 0 0 2 16781312 2 0 0 0 17 0 0 0 0 0 0 94057157823920 94057157824536 94057746546688 "
    + "140733498226607 140733498226660 140733498226660 140733498228687 21\n"
  expect parse_stat(line) == ProcessStat {
    is_stopped: true,
    stopped_by: :ttin,
    parent: 10828,
    group: 10828,
    session: 10825,
  }
}
