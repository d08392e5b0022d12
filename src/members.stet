// Which processes belong to a take. They're the command and whatever it starts, except that:
// - A daemon isn't waited for or sent signals. It's known by having a system session of its own.
// - A bystander never belongs. That's a child that gear had before its command, such as the tee
//   that a shell starts for `2> >(tee log)`, or anything in such a child's process group.
//
// A session asks its Roster about its own take. Anyone else goes by the take's Footprint.
import exec
import unix
import ./messages { say }
import ./notes { Session }
import ./processes { ProcessStat }
import ./relays { Relay }

// Any process of the take, whether or not its parent is still there. If a session inside the take
// passes signals on to it, `relay_group` is that session's group.
pub data Member { pid: Int, group: Int, relay_group: Int? }

// A member whose parent has ended. `group` is none if the system hides it, as it may under sudo.
pub data Leftover { pid: Int, group: Int?, is_stopped: Bool }

// Returns the numbers of the bystanders and of their groups, for the session's note. That's written
// before the wait, when `Exec.adopted` can't be asked yet, so this reads /proc.
pub fn bystanders_before_wait() -> List<Int> {
  processes.with_groups(processes.children(Process.pid()))
}

// Returns those numbers as they are now, since a bystander may end at any time and its number be
// reused. Unlike /proc, `Exec.adopted` leaves out the command.
fn bystanders_now() -> Set<Int> {
  :ok(pids) = Exec.adopted() else return Set()
  Set.of(processes.with_groups(pids))
}

pub fn is_daemon(stat: ProcessStat) -> Bool { stat.session != Process.identity().session }

// The `relay` shows outer sessions where this take ends, so it's kept in step with `bystanders`.
pub unique type Roster { bystanders: Set<Int>, relay: Relay }

// From now on, each orphan below this program becomes its child, so that none is missed. Call it
// before the command starts.
pub fn Roster.open() -> Roster {
  if Exec.adopt_orphans() is :failed(reason) {
    say("can't keep track of processes that the command leaves running: {reason}")
  }

  roster = Roster { bystanders: bystanders_now(), relay: Relay.open() }
  roster.relay.cover_all_but(roster.bystanders)
  roster
}

// A bystander's number may go to a process of the take, but only once its group is empty too.
pub fn Roster.forget_ended_bystanders(edit self) {
  if @bystanders.is_empty() { return }
  @bystanders = @bystanders.intersection(bystanders_now())
  @relay.cover_all_but(@bystanders)
}

// The command begins in a group of its own, so an orphan in gear's group is a bystander's.
fn Roster.excludes(self, stat: ProcessStat) -> Bool {
  is_daemon(stat) or stat.group == Process.identity().process_group or @bystanders.has(stat.group)
}

pub fn Roster.leftovers(self) -> List<Leftover> {
  :ok(pids) = Exec.adopted() else return []  // `open` has said why.
  var found = List<Leftover>()
  for pid in pids {
    if @bystanders.has(pid) { continue }
    stat = processes.stat(pid)
    if stat is some(known) and @excludes(known) { continue }
    found.push(Leftover { pid, group: stat?.group, is_stopped: stat?.is_stopped == true })
  }

  found
}

// Returns the processes of a take whose command is still running, each after its parent.
pub fn Roster.members(self, command: Int) -> List<Member> {
  // The leftovers come last, so that a process whose parent ends meanwhile is still found.
  var pids = processes.descendants(command)
  for leftover in @leftovers() {
    pids.push(leftover.pid)
    pids.append(processes.descendants(leftover.pid))
  }

  inner = relays.inner_takes()
  pids.filter_map(pid => {
    stat = try processes.stat(pid)
    if @excludes(stat) { return none }
    Member { pid, group: stat.group, relay_group: inner.relay_group_by_pid.get(pid) }
  })
}

// What a session's note says that its take can be recognized by. Daemons count here. `escrow` has
// the inodes of the sockets that the take inherits.
pub type Footprint { gear_pid: Int, bystanders: List<Int>, pub readonly escrow: List<Int> }

// Returns none if the session ran on another machine, where pids and sockets mean something else.
pub fn Footprint.of(session: Session) -> Footprint? {
  if session.host != processes.host_name() { return none }
  Footprint {
    gear_pid: session.pid,
    bystanders: session.bystanders,
    escrow: session.escrow else [],
  }
}

// Whether this process, whose `lineage` is given, is part of the take of a live session. That
// adopts its take's orphans, so even a daemon stays below it. Inside a sandbox it can't be seen,
// but its escrow can.
pub fn Footprint.is_live_take_of(self, lineage: Map<Int, ProcessStat>) -> Bool {
  lineage.any((_, stat) => stat.parent == @gear_pid and not @bystanders.has(stat.group))
    or @is_keeper(Process.pid())
}

// The same for a session that has been killed, whose take is only marked by the escrow.
pub fn Footprint.is_killed_take_of(self, lineage: Map<Int, ProcessStat>) -> Bool {
  lineage.any((pid, _) => @is_keeper(pid))
}

// Returns the processes that keep the gear locked if the session is killed, in ascending order. It
// looks at every process that can be seen.
pub fn Footprint.keepers(self) -> List<Int> {
  processes.all().filter(pid => @is_keeper(pid)).sorted()
}

fn Footprint.is_keeper(self, pid: Int) -> Bool {
  not @escrow.is_empty() and processes.socket_inodes(pid).any(socket => @escrow.has(socket))
}
