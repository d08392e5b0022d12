// The processes that a command leaves running, as when a script is killed and its recorder is still
// writing the file. They're part of the take. A daemon isn't, and is known by having a session of
// its own.
import exec
import io
import unix
import ./messages { say }

// `group` is none if the system hides it, as it may for a process under sudo.
pub data Leftover { pid: Int, group: Int?, is_stopped: Bool }

data ProcessStat { is_stopped: Bool, group: Int, session: Int }

// `bystanders` are the children that gear had before its command, such as the tee that a shell
// starts for `2> >(tee log)`.
pub type Orphans { bystanders: Set<Int> }

// From now on, each orphan below this program becomes its child, so that none is missed. Call it
// before the command starts.
pub fn Orphans.adopt() -> Orphans {
  if Exec.adopt_orphans() is :failed(reason) {
    say("can't keep track of processes that the command leaves running: {reason}")
  }

  Orphans { bystanders: if Exec.adopted() is :ok(pids) { Set.of(pids) } else { Set() } }
}

// Collects the orphans that have ended, and returns whether there were any.
pub fn Orphans.reap(edit self) -> Bool {
  var found_any = false
  while Exec.reap() is :exited(pid, _) | :killed(pid, _) {
    _ = @bystanders.swap_remove(pid)  // Its number may now go to a process of the take.
    found_any = true
  }

  found_any
}

// Returns the orphans that are part of the take.
pub fn Orphans.find(self) -> List<Leftover> {
  :ok(pids) = Exec.adopted() else return []  // `adopt` has said why.
  var found = List<Leftover>()
  for pid in pids {
    if @bystanders.has(pid) { continue }
    stat = parse_stat(io.read("/proc/{pid}/stat")) catch _ { none }
    if stat is some(known) and @is_outside_take(known) { continue }
    found.push(Leftover { pid, group: stat?.group, is_stopped: stat?.is_stopped == true })
  }

  found
}

// The command begins in a group of its own, so an orphan in gear's group is a bystander's.
fn Orphans.is_outside_take(self, stat: ProcessStat) -> Bool {
  own = Process.identity()
  stat.session != own.session or stat.group == own.process_group or @bystanders.has(stat.group)
}

// Whether nothing is left of a take whose command has ended.
pub fn Orphans.are_gone(edit self) -> Bool {
  claim last Orphans.find returned found and result == found.is_empty()
  claim last Orphans.reap returned false

  // One that ended during the search may have left orphans that the search missed.
  loop {
    is_empty = @find().is_empty()
    if not @reap() { return is_empty }
  }
}

// The line begins "PID (NAME) STATE PARENT GROUP SESSION", and the name may hold any bytes.
fn parse_stat(stat: [u8]) -> ProcessStat? {
  [state, _, group, session, ..] = (try stat.cut_last(')').1).words().list() else return none
  ProcessStat { is_stopped: state == "T", group: try group.to_int(), session: try session.to_int() }
}

expect parse_stat("77 (a) R 1 2 (b) S 40 41 42 0 -1")
  == ProcessStat { is_stopped: false, group: 41, session: 42 }

expect parse_stat("77 (rec) T 40 41 42") is some(ProcessStat { is_stopped: true, .. })
expect parse_stat("77 (rec) S") is none
