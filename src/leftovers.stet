// The processes that a command leaves running, as when a script is killed and its recorder is still
// writing the file. They're part of the take. A daemon isn't, and is known by having a session of
// its own.
import exec
import unix
import ./messages { say }
import ./processes { ProcessStat }
import ./relays { Relay }

// `group` is none if the system hides it, as it may for a process under sudo.
pub data Leftover { pid: Int, group: Int?, is_stopped: Bool }

// Any process of the take, whether or not its parent is still there. If a session inside the take
// passes signals on to it, `relay_group` is that session's group.
pub data Member { pid: Int, group: Int, relay_group: Int? }

// `bystanders` has the numbers of the children that gear had before its command, such as the tee
// that a shell starts for `2> >(tee log)`, and of their groups.
pub unique type Orphans { bystanders: Set<Int>, relay: Relay }

// From now on, each orphan below this program becomes its child, so that none is missed. Call it
// before the command starts.
pub fn Orphans.adopt() -> Orphans {
  if Exec.adopt_orphans() is :failed(reason) {
    say("can't keep track of processes that the command leaves running: {reason}")
  }

  orphans = Orphans { bystanders: numbers_in_use(), relay: Relay.open() }
  orphans.relay.cover_all_but(orphans.bystanders)
  orphans
}

// Returns the numbers of the children other than the command, and of their groups.
fn numbers_in_use() -> Set<Int> {
  :ok(pids) = Exec.adopted() else return Set()
  Set.of(processes.with_groups(pids))
}

// Collects the orphans that have ended, and returns whether there were any.
pub fn Orphans.reap(edit self) -> Bool {
  var found_any = false
  while Exec.reap() is :exited(_, _) | :killed(_, _) { found_any = true }

  // A number may go to a process of the take, but only once its group is empty too.
  if found_any and not @bystanders.is_empty() {
    @bystanders = @bystanders.intersection(numbers_in_use())
    @relay.cover_all_but(@bystanders)
  }

  found_any
}

// Returns the orphans that are part of the take.
pub fn Orphans.find(self) -> List<Leftover> {
  :ok(pids) = Exec.adopted() else return []  // `adopt` has said why.
  var found = List<Leftover>()
  for pid in pids {
    if @bystanders.has(pid) { continue }
    stat = processes.stat(pid)
    if stat is some(known) and @is_outside_take(known) { continue }
    found.push(Leftover { pid, group: stat?.group, is_stopped: stat?.is_stopped == true })
  }

  found
}

// Returns the processes of a take whose command is still running, each after its parent.
pub fn Orphans.whole_take(self, command: Int) -> List<Member> {
  // The orphans come last, so that a process whose parent ends meanwhile is still found.
  var pids = processes.descendants(command)
  for orphan in @find() {
    pids.push(orphan.pid)
    pids.append(processes.descendants(orphan.pid))
  }

  relayed = relays.inner_takes()
  pids.filter_map(pid => {
    stat = try processes.stat(pid)
    if @is_outside_take(stat) { return none }
    Member { pid, group: stat.group, relay_group: relayed.get(pid) }
  })
}

// The command begins in a group of its own, so an orphan in gear's group is a bystander's.
fn Orphans.is_outside_take(self, stat: ProcessStat) -> Bool {
  own = Process.identity()
  stat.session != own.session or stat.group == own.process_group or @bystanders.has(stat.group)
}

// Whether nothing is left of a take whose command has ended.
pub fn Orphans.are_gone(edit self) -> Bool {
  claim last Orphans.find returned found and result == found.is_empty()
  claim last Orphans.reap returned false

  // One that ended during the search may have left orphans that the search missed.
  loop {
    is_empty = @find().is_empty()
    if not @reap() { return is_empty }
  }
}
