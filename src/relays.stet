// A session inside a take passes signals on to a take of its own, which the outer one has to leave
// to it. The two may share no folder, program name or descriptor, so each session shows what it is
// by a lock on its own file in /proc. That has a byte for each process group that it answers for.
import io
import unix
import ./processes

// This is Linux's limit on the numbers of processes and groups.
const group_limit = 1 << 22

// The lock lasts until this is dropped, or gear is killed.
pub unique type Relay { file: io.File? }

fn open_file(pid: Int) -> io.File? {
  io.open("/proc/{pid}/stat") catch _ { none }
}

pub fn Relay.open() -> Relay { Relay { file: open_file(Process.pid()) } }

// Shows that this session answers for its children, unless they're in one of these groups.
pub fn Relay.cover_all_but(self, groups: Set<Int>) {
  // Where /proc can't be used, an outer session can't find this one's take either.
  some(file) = @file else return
  _ = Disk.lock(file.handle, 0, group_limit, :shared)
  for group in groups { _ = Disk.lock(file.handle, group, 1, :unlock) }
}

// Whether a process is a live session, whose take has its children in this group.
pub fn covers(pid: Int, group: Int) -> Bool {
  // The group of a process that's just ending is given as -1.
  group >= 0 and open_file(pid) is some(file) and Disk.is_locked(file.handle, group, 1) is :locked
}

// The processes in the takes of the sessions below this one. A process's relay group is that of the
// outermost of those sessions that it's inside, which is where a signal has to go to reach it.
pub data InnerTakes { relay_group_by_pid: Map<Int, Int> }

pub fn inner_takes() -> InnerTakes {
  var relay_group_by_pid = Map<Int, Int>(), group_by_pid = Map<Int, Int>()
  for pid in processes.descendants(Process.pid()) {
    stat = processes.stat(pid) else continue
    group_by_pid[pid] = stat.group
    if relay_group_by_pid.get(stat.parent) is some(group) {
      relay_group_by_pid[pid] = group
    } else if group_by_pid.get(stat.parent) is some(group) and covers(stat.parent, stat.group) {
      relay_group_by_pid[pid] = group
    }
  }

  InnerTakes { relay_group_by_pid }
}
