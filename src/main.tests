// These tests run the real main on a simulated machine. The scripts in test/ use a real one.
import exec { Script }
import sim
import tasks
import unix
import server/scenarios {
  CommandResult, HostProcess, main_host, move_clock, read_file, remove_file, run_command,
  start_command, wait, write_file,
}

with scenarios

// In the studio, `tune` ends at once, `record` lasts a minute, and `play-5s` as long as it says.
fn in_studio(scene: fn()) {
  Exec.only_scripts = true
  Exec.register("tune", Script {})
  Exec.register("record", Script { steps: [:sleep(1m)] })
  for length in [1s, 1.1s, 5s, 10s, 11s, 20s] {
    Exec.register("play-{length}", Script { steps: [:sleep(length)] })
  }

  scenarios.run(
    main,
    autostart: false,
    settings: ["GEAR_DIR=studio"],
    files: [("studio/setlist.txt", "")],
    scene,
  )
}

test "status lists the lock files, and nothing else" {
  in_studio(() => {
    write_file("studio/gong.lock", "")
    expect run_command("status") == CommandResult { stdout: "gong: free\n" }
  })
}

test "a mistyped folder is an error" {
  in_studio(() => {
    expect run_command("status --dir stduio")
      == CommandResult { exit_code: 74, stderr: "gear: \"stduio\": no such file or folder\n" }
  })
}

test "the command gets its arguments untouched, and gives the exit code" {
  in_studio(() => {
    Exec.register("mix", Script { code: 3 })
    expect run_command("run gong -- mix --as -- -d") == CommandResult { exit_code: 3 }
    expect Exec.calls == [["mix", "--as", "--", "-d"]]
    expect run_command("status").stdout == "gong: free\n"
  })
}

test "a session is told who has its gear, and doesn't start" {
  in_studio(() => {
    _ = start_command("run --as Ayu Gong recorder -- record")
    wait(5s)
    budi = run_command("run --wait 0s drum gong -- tune")
    expect budi.exit_code == 75 and budi.stderr.contains("gong is held by Ayu (pid ")
    expect Exec.calls == [["record"]]
    expect run_command("run drum -- tune") == CommandResult {}
  })
}

test "a mistake in the command line locks nothing and runs nothing" {
  in_studio(() => {
    arguments =
      each("run", "run gong", "run gong tune", "run gong --", "run -- tune", "run a/b -- tune")
    expect run_command(arguments).exit_code == 2
    expect run_command("run gong -- recrod") == CommandResult {
      exit_code: 127,
      stderr: "gear: can't run recrod: no such file or folder\n",
    }

    expect Exec.calls.is_empty() and run_command("status").stdout == ""
  })
}

test "a session waits empty-handed, is told each holder once, and starts when all is free" {
  in_studio(() => {
    _ = start_command("run --as Ayu gong -- record")
    wait(5s)
    budi = start_command("run --as Budi drum gong recorder -- tune")
    wait(20s)

    // Budi isn't sitting on the drum or the recorder, so Citra gets them at her first attempt.
    _ = start_command("run --as Citra --wait 0s drum recorder -- record")
    wait(50s)
    expect Exec.calls == [["record"], ["record"]]

    expect budi.wait_for_exit(12s) == 0 and Exec.calls.size == 3
    expect budi.stderr().lines().map(line => copy line.cut('(').0) == [
      "gear: gong is held by Ayu ",
      "gear: drum is held by Citra ",
      "gear: recorder is held by Citra ",
    ]
  })
}

test "a hold is dated from the claim, and not from the start of the wait" {
  in_studio(() => {
    _ = start_command("run gong -- record")
    wait(1s)
    _ = start_command("run --as Budi gong -- record")
    wait(70s)
    status = run_command("status").stdout
    expect status.starts_with("gong: held by Budi ")
    expect [9, 10, 11].any(seconds => status.ends_with(" for {seconds}s\n"))
  })
}

test "a session gives up when its time is up, and not before" {
  in_studio(() => {
    _ = start_command("run gong -- record")
    wait(1s)
    budi = start_command("run --wait 10s gong -- tune")
    expect budi.wait_for_exit(9.9s) is none and budi.wait_for_exit(200ms) == 75
    expect budi.stderr().ends_with("gear: gave up waiting for gong, and didn't run the command\n")
    expect Exec.calls == [["record"]]
  })
}

// Returns how long it is until a waiter's next attempt, which makes the drum's lock file again.
fn time_to_next_attempt() -> Duration {
  began = Clock.monotonic()
  remove_file("studio/drum.lock")
  while read_file("studio/drum.lock") is none { wait(5ms) }
  Clock.monotonic() - began
}

test "a waiter's pauses begin short, grow to at most a second, and vary" {
  // Otherwise each listing of the folder would add 2 ms to the time between attempts.
  sim.set_max_delay(0ms)
  in_studio(() => {
    _ = start_command("run gong -- record")
    wait(1s)
    _ = start_command("run drum gong -- tune")
    _ = time_to_next_attempt()  // The first one comes after no pause.
    pauses = List.filled_by(15, _ => time_to_next_attempt().ms())

    // The attempts are only seen to the nearest 5 ms.
    for at, pause in pauses {
      ceiling = min(50 * 2.pow(at), 1000)
      expect ceiling / 2 - 5 <= pause <= ceiling + 5
    }

    expect Set.of(pauses[5..]).size > 5
  })
}

test "sessions that want each other's gear all get a turn, and never at once" {
  in_studio(() => {
    wants = ["gong drum", "drum flute", "flute gong"]
    began = Clock.monotonic()
    results =
      simulate(only: [], () => tasks.map_index(3, at => run_command("run {wants[at]} -- play-20s")))

    // Each pair shares a piece, so any overlap would make this shorter.
    expect results.all(result => result.exit_code == 0) and Exec.calls.size == 3
    expect Clock.monotonic() - began >= 60s
  })
}

// Returns the lines that status prints, without the process IDs and times.
fn status_lines() -> List<Text> {
  run_command("status").stdout.lines().map(line => {
    (start, rest) = line.cut_text(" (pid ")
    if (rest else "").cut(',').1 is some(wants) { "{start},{wants}" } else { copy start }
  })
}

test "status shows who's waiting, longest first, and leaves out a waiter that crashed" {
  in_studio(() => {
    _ = start_command("run --as Ayu gong -- record")
    wait(2s)
    budi = start_command("run --as Budi gong -- tune")
    wait(2s)
    _ = start_command("run --as Citra gong drum -- tune")
    wait(2s)
    expect status_lines() == [
      "drum: free",
      "gong: held by Ayu",
      "waiting: Budi, wants gong",
      "waiting: Citra, wants drum, gong",
    ]

    budi.signal(:kill)
    wait(2s)
    expect status_lines()[2..] == ["waiting: Citra, wants drum, gong"]

    _ = start_command("run --as Dewi gong -- tune")
    remove_file("studio/2.waiting")
    wait(2s)
    expect status_lines()[2..] == ["waiting: Citra, wants drum, gong", "waiting: Dewi, wants gong"]

    wait(1m)
    expect status_lines() == ["drum: free", "gong: free"]
  })
}

test "waiters that ask at the same moment are listed in one order, whichever seats they get" {
  in_studio(() => {
    _ = start_command("run --as Ayu gong -- record")
    wait(1s)
    for name in ["Budi", "Citra", "Dewi"] { _ = start_command("run --as {name} gong -- tune") }
    for _ in 0..5 {
      wait(2s)
      expect status_lines()[1..]
        == ["Budi", "Citra", "Dewi"].map(name => "waiting: {name}, wants gong")
      for seat in 1..=3 { remove_file("studio/{seat}.waiting") }
    }
  })
}

test "a waiter is next from the moment that the last earlier holder ends" {
  in_studio(() => {
    ayu = start_command("run --as Ayu gong -- record")
    wait(1s)
    _ = start_command("run --as Budi gong recorder -- tune")
    wait(20s)
    _ = start_command("run --as Citra --wait 0s recorder -- record")
    wait(1s)
    expect status_lines()[2..] == ["waiting: Budi, wants gong, recorder"]
    expect ayu.wait_for_exit(1m) == 0
    expect status_lines()
      == ["gong: free", "recorder: held by Citra", "waiting: Budi, wants gong, recorder (next)"]
  })
}

test "a waiter is shown as suspended within 3 seconds of being stopped, and only then" {
  in_studio(() => {
    _ = start_command("run --as Ayu gong -- record")
    wait(1s)
    budi = start_command("run --as Budi gong -- tune")
    for _ in 0..each(40, 43, 46) {
      wait(230ms)
      expect status_lines()[1..] == ["waiting: Budi, wants gong"]
    }

    budi.signal(:stop)
    wait(2.9s)
    expect status_lines()[1..] == ["waiting: Budi, wants gong (suspended)"]
    budi.signal(:cont)
    wait(100ms)
    expect status_lines()[1..] == ["waiting: Budi, wants gong"]
  })
}

test "a session that can't be listed says so once, and still gets its turn" {
  in_studio(() => {
    write_file("studio/1.waiting/in-the-way", "")
    _ = start_command("run gong -- record")
    wait(1s)
    budi = run_command("run gong -- tune")
    expect budi.exit_code == 0 and budi.stderr.count("won't be listed") == 1
    expect run_command("status") == CommandResult { stdout: "gong: free\n" }
  })
}

test "a signal reaches the take once, and the gear is held until the take ends" {
  in_studio(() => {
    Exec.register("stubborn", Script { steps: [:sleep(1m)], ignores_signals: true, code: 4 })
    ayu = start_command("run --as Ayu gong -- stubborn")
    wait(1s)
    signal: unix.SignalKind = each(:int, :term, :hup, :usr1)
    ayu.signal(signal)
    expect ayu.wait_for_exit(50s) is none and status_lines() == ["gong: held by Ayu"]
    expect ayu.wait_for_exit(10s) == 4 and Exec.signals == [signal]
  })
}

test "a signal ends a session that's waiting, and its command never runs" {
  in_studio(() => {
    _ = start_command("run --as Ayu gong -- record")
    wait(1s)
    budi = start_command("run gong -- tune")
    wait(1s)
    budi.signal(:term)
    expect budi.wait_for_exit(1s) == 143 and status_lines() == ["gong: held by Ayu"]
    wait(2m)
    expect Exec.calls == [["record"]]
  })
}

test "a deleted lock file is reclaimed, and the take is none the worse" {
  in_studio(() => {
    ayu = start_command("run --as Ayu gong -- record")
    wait(5s)
    remove_file("studio/gong.lock")
    wait(1s)
    expect status_lines() == ["gong: held by Ayu"]
    expect ayu.wait_for_exit(1m) == 0
    expect ayu.stderr() == "gear: the lock file of gong was deleted; reclaimed it\n"
  })
}

test "a lost piece is reported at once, again later and at the end, and the take goes on" {
  in_studio(() => {
    ayu = start_command("run gong drum -- record")
    wait(5s)
    main_host().edit_disk(disk => disk.denied = ["studio/gong.lock"])
    wait(1s)
    expect ayu.stderr().starts_with("gear: *** LOST gong *** ")
    wait(40s)
    main_host().edit_disk(disk => disk.denied = [])

    expect ayu.wait_for_exit(13s) is none and ayu.wait_for_exit(2s) == 76
    expect Exec.signals.is_empty()
    expect ayu.stderr().lines()[1..] == [
      "gear: *** STILL WITHOUT gong *** The take goes on.",
      "gear: got gong back",
      "gear: *** CHECK THIS TAKE *** It was without gong for some of the time.",
    ]
  })
}

test "a loss in the last moments of a take is still reported" {
  in_studio(() => {
    // This ends between two of the regular checks, and a denial wakes no watch.
    ayu = start_command("run gong -- play-1.1s")
    wait(1.05s)
    main_host().edit_disk(disk => disk.denied = ["studio/gong.lock"])
    expect ayu.stderr() == "" and ayu.wait_for_exit(100ms) == 76
    expect ayu.stderr().starts_with("gear: *** LOST gong *** ")
  })
}

test "a take keeps its gear however old its note gets" {
  in_studio(() => {
    ayu = start_command("run --as Ayu gong -- record")
    wait(5s)
    move_clock(1000h)
    expect run_command("run --wait 10s gong -- tune").exit_code == 75
    expect ayu.wait_for_exit(1m) == 0 and ayu.stderr() == ""
  })
}

test "whenever a lock file is deleted, two takes never share its piece unannounced" {
  in_studio(() => {
    moment = 100ms * each(0, 1, 10, 30)
    began = Clock.monotonic()
    (results, _) = simulate(
      only: [],
      () => tasks.all(
        () => tasks.map_index(2, _ => run_command("run gong drum -- play-5s")),
        () => {
          wait(moment)
          remove_file("studio/drum.lock")
          remove_file("studio/gong.lock")
        },
      ),
    )

    expect results.all(
      result => result.exit_code == if result.stderr.contains("LOST") { 76 } else { 0 }
    )
    expect Clock.monotonic() - began >= 10s or results.any(result => result.exit_code == 76)
  })
}

test "a deletion is noticed at once, or within a quarter of a second if there are no watches" {
  in_studio(() => {
    has_watches = each(true, false)
    if not has_watches { main_host().edit_disk(disk => disk.max_watches = 0) }
    ayu = start_command("run gong -- record")
    wait(5s + 50ms * each(0..5))
    remove_file("studio/gong.lock")
    wait(if has_watches { 5ms } else { 260ms })
    expect ayu.stderr().contains("reclaimed it")
  })
}

test "of two sessions that start together, exactly one gets the gear" {
  in_studio(() => {
    results = simulate(only: [], () => {
      sim.set_max_delay(10ms)
      tasks.map_index(2, _ => run_command("run --wait 0s gong drum -- play-10s"))
    })

    expect results.map(result => result.exit_code).sorted() == [0, 75] and Exec.calls.size == 1
  })
}

test "whatever crashes or fails in one session, the next gets the gear at its first attempt" {
  in_studio(() => {
    _ = simulate(() => run_command("run gong drum -- tune"))
    expect run_command("run --wait 0s gong drum -- tune") == CommandResult {}
  })
}

// Starts a waiter that's next for these pieces for a minute, as it waits for one that a later take
// has.
fn make_next(name: Str, pieces: Str) -> HostProcess {
  _ = start_command("run {name}-1 -- play-1s")
  wait(100ms)
  waiter = start_command("run --as {name} {name}-1 {name}-2 {pieces} -- tune")
  wait(100ms)
  _ = start_command("run {name}-2 -- record")
  wait(2s)
  waiter
}

fn without_pids(messages: Str) -> List<Text> {
  messages.lines().map(line => match line.cut_text(" (pid ") {
    (start, some(rest)) => "{start}{rest.cut(')').1 else ""}"
    (start, none) => copy start
  })
}

test "each waiter that a session gives way to is named, earliest first, until its time is up" {
  in_studio(() => {
    budi = make_next("Budi", "slendro pelog")
    _ = make_next("Citra", "gong")
    dewi = start_command("run --wait 20s slendro gong pelog drum -- tune")
    wait(5s)

    // Budi is named again because it has stopped being true meanwhile, and Citra isn't.
    budi.signal(:stop)
    wait(5s)
    budi.signal(:cont)
    expect dewi.wait_for_exit(9.8s) is none and dewi.wait_for_exit(400ms) == 75
    expect without_pids(dewi.stderr()) == [
      "gear: giving way to Budi, who is next for pelog, slendro",
      "gear: giving way to Citra, who is next for gong",
      "gear: giving way to Budi, who is next for pelog, slendro",
      "gear: gave up waiting for pelog, and didn't run the command",
    ]
  })
}

test "a session that cuts in has its own place and turn" {
  in_studio(() => {
    _ = make_next("Budi", "gong --cut-in")
    expect without_pids(run_command("run --wait 0s gong -- tune").stderr)[0]
      == "gear: giving way to Budi, who is next for gong"
  })
}

test "a waiter whose seat is deleted or wiped has its turn back within 2 seconds" {
  in_studio(() => {
    _ = make_next("Budi", "gong")
    if each(true, false) {
      remove_file("studio/1.waiting")
    } else {
      write_file("studio/1.waiting", "")
    }

    wait(2s)
    expect run_command("run --wait 0s gong -- tune").exit_code == 75
  })
}

test "the help explains cutting in" {
  in_studio(() => {
    expect run_command("run --help").stdout
      .lines()
      .any(line => line.contains("--cut-in") and line.contains("turn"))
  })
}

test "a count-in is announced, holds the gear, and runs its full length" {
  in_studio(() => {
    ayu = start_command("run --as Ayu --wait 0s --count-in 9500ms recorder Big_Gong -- record")
    wait(9.49s)
    expect Exec.calls.is_empty()
    expect status_lines() == ["big-gong: held by Ayu", "recorder: held by Ayu"]
    wait(100ms)
    expect Exec.calls == [["record"]] and ayu.wait_for_exit(1m) == 0
    expect ayu.stderr() == "gear: got big-gong, recorder; starting in 10s\n"
  })
}

test "a count-in follows the wait, doesn't count against it, and isn't shown as waiting" {
  in_studio(() => {
    ayu = start_command("run gong -- record")
    wait(1s)
    budi = start_command("run --as Budi --wait 62s --count-in 20s gong -- tune")
    expect ayu.wait_for_exit(1m) == 0
    wait(19.9s)
    expect status_lines() == ["gong: held by Budi"] and Exec.calls == [["record"]]
    expect budi.wait_for_exit(1.2s) == 0 and Exec.calls == [["record"], ["tune"]]
  })
}

test "setting the clock doesn't change the length of a count-in" {
  in_studio(() => {
    ayu = start_command("run --count-in 10s gong -- tune")
    wait(1s)
    move_clock(each(1h, -1h))
    expect ayu.wait_for_exit(8.9s) is none and ayu.wait_for_exit(200ms) == 0
  })
}

test "a signal ends a count-in, frees the gear, and the command never runs" {
  in_studio(() => {
    ayu = start_command("run --count-in 10s gong -- tune")
    wait(5s)
    signal: unix.SignalKind = each(:int, :term, :hup)
    ayu.signal(signal)
    expect ayu.wait_for_exit(100ms) == 128 + signal.number and status_lines() == ["gong: free"]
    wait(1m)
    expect Exec.calls.is_empty()
  })
}

test "a count-in of 0s is none, and one that can't be read is refused as a wait is" {
  in_studio(() => {
    expect run_command("run --count-in 0s gong -- tune") == CommandResult {}
    length = each("soon", "-1s", "10", "9999999999h")
    refusal = run_command("run --wait={length} gong -- tune").stderr
    expect run_command("run --count-in={length} gong -- tune")
      == CommandResult { exit_code: 2, stderr: refusal.replace("--wait", "--count-in") }
  })
}

test "a lock file that's deleted during a count-in is reclaimed at once, and the count goes on" {
  in_studio(() => {
    ayu = start_command("run --as Ayu --count-in 10s gong -- tune")
    wait(5.1s)
    remove_file("studio/gong.lock")
    wait(20ms)
    expect status_lines() == ["gong: held by Ayu"]
    expect ayu.wait_for_exit(4.8s) is none and ayu.wait_for_exit(200ms) == 0
    expect ayu.stderr().lines()[1..] == ["gear: the lock file of gong was deleted; reclaimed it"]
  })
}

// Starts a take that gets the gong from under a session, which is stopped for this long meanwhile.
fn take_gong_from(session: HostProcess, stop: Duration) {
  session.signal(:stop)
  wait(10ms)
  remove_file("studio/gong.lock")
  _ = start_command("run --as Budi --cut-in --wait 0s gong -- record")
  wait(stop)
  session.signal(:cont)
}

test "after a loss in its count-in, a session waits empty-handed in its place, and counts again" {
  in_studio(() => {
    ayu = start_command("run --as Ayu --count-in 10s drum gong -- tune")
    wait(1s)
    _ = start_command("run --as Citra gong -- record")
    wait(1s)
    stop = each(1s, 20s)  // The second lasts until after the count-in would have ended.
    take_gong_from(ayu, stop)
    wait(1s)
    expect status_lines() == [
      "drum: free",
      "gong: held by Budi",
      "waiting: Ayu, wants drum, gong (next)",
      "waiting: Citra, wants gong",
    ]

    wait(68.9s - stop)
    expect Exec.calls == [["record"]] and ayu.wait_for_exit(1.3s) == 0
    expect Exec.calls[1] == ["tune"]
    expect ayu.stderr().lines().map(line => copy line.cut('(').0) == [
      "gear: got drum, gong; starting in 10s",
      "gear: *** LOST gong *** Its lock file vanished, and it's now held by Budi ",
      "gear: gong is held by Budi ",
      "gear: got drum, gong; starting in 10s",
    ]

    expect ayu.stderr().lines()[1].ends_with("s. The count-in is called off.")
  })
}

test "after a loss in its count-in, a session only has what was left of its wait" {
  in_studio(() => {
    _ = start_command("run gong -- play-11s")
    wait(1s)
    ayu = start_command("run --wait 30s --count-in 1m gong -- tune")
    wait(50s)
    take_gong_from(ayu, 1s)

    // The first wait took from 10 to 11 seconds.
    expect ayu.wait_for_exit(18.9s) is none and ayu.wait_for_exit(1.3s) == 75
    expect Exec.calls == [["play-11s"], ["record"]]
  })
}

test "a lock file that becomes unusable at the very end of a count-in stops the start" {
  in_studio(() => {
    // This ends between two of the regular checks, and a denial wakes no watch.
    ayu = start_command("run --count-in 1100ms gong -- tune")
    wait(1.09s)
    main_host().edit_disk(disk => disk.denied = ["studio/gong.lock"])
    expect ayu.wait_for_exit(1s) == 74 and Exec.calls.is_empty()
    expect ayu.stderr().lines()[1].starts_with("gear: *** LOST gong *** ")
  })
}

test "whenever lock files are deleted during their count-ins, two sessions never record at once" {
  in_studio(() => {
    moment = 100ms * each(0, 1, 10, 19)
    began = Clock.monotonic()
    (results, _) = simulate(only: [], () => {
      sim.set_max_delay(1ms)
      tasks.all(
        () => tasks.map_index(2, _ => run_command("run --count-in 2s gong drum -- play-20s")),
        () => {
          wait(moment)
          remove_file("studio/drum.lock")
          remove_file("studio/gong.lock")
        },
      )
    })

    expect results.all(result => result.exit_code == 0) and Exec.calls.size == 2
    expect Clock.monotonic() - began >= 44s
  })
}

test "the help explains the count-in" {
  in_studio(() => {
    expect run_command("run --help").stdout
      .lines()
      .any(line => line.contains("--count-in DURATION") and line.contains("before the command"))
  })
}

// The rest of this file is a slow model of the rules for turns, written from their wording.
type Wants =
  | gong
  | pelog
  | recorder
  | gong_pelog
  | gong_recorder
  | pelog_recorder
  | gong_pelog_recorder

// A number picks one of the sessions that are left.
type Step = ask(Wants) | ask_twice(Wants, Wants) | cut_in(Wants) | end(u8) | stop_or_continue(u8)
type Steps = List<Step> where it.size <= 12

type Doing = recording | waiting | suspended

// These are kept in order of asking.
type Engineer { name: Text, wants: List<Text>, doing: Doing, process: HostProcess }

fn share_gear(one: Engineer, other: Engineer) -> Bool {
  one.wants.any(piece => other.wants.has(piece))
}

fn has_turn(all: [Engineer], at: Int) -> Bool {
  if all[at].doing is not :waiting { return false }
  for earlier in 0..at {
    if not share_gear(all[earlier], all[at]) { continue }
    if all[earlier].doing is :recording or has_turn(all, earlier) { return false }
  }

  true
}

fn gives_way(all: [Engineer], at: Int) -> Bool {
  for earlier in 0..at {
    if share_gear(all[earlier], all[at]) and has_turn(all, earlier) { return true }
  }

  false
}

fn is_all_free(all: [Engineer], engineer: Engineer) -> Bool {
  not all.any(other => other.doing is :recording and share_gear(other, engineer))
}

fn ask(edit all: List<Engineer>, name: Str, wants: Wants, options: Str) {
  pieces = wants.name.split('_').map(piece => copy piece)
  process = start_command("run --as {name} {options}{pieces.join(" ")} -- record")
  all.push(Engineer { name, wants: pieces, doing: :waiting, process })
  wait(100ms)
}

fn expected_status(all: [Engineer]) -> List<Text> {
  var held = List<Text>(), waiting = List<Text>()
  for at, engineer in all {
    if engineer.doing is :recording {
      for piece in engineer.wants { held.push("{piece}: held by {engineer.name}") }
    } else {
      remark = if engineer.doing is :suspended {
        " (suspended)"
      } else if has_turn(all, at) {
        " (next)"
      } else {
        ""
      }

      waiting.push("waiting: {engineer.name}, wants {engineer.wants.join(", ")}{remark}")
    }
  }

  held.sorted() + waiting
}

test "whoever asks, cuts in, ends or is stopped, the sessions that start are the model's" (
  steps: Steps,
) {
  set_time_limit(120s)
  in_studio(() => {
    Exec.register("record", Script { steps: [:sleep(1h)] })
    var all = List<Engineer>()
    for number, step in steps {
      match step {
        :ask(wants) => ask(edit all, "s{number}", wants, "")
        :ask_twice(first, second) => {
          ask(edit all, "s{number}", first, "")
          ask(edit all, "t{number}", second, "")
        }
        :cut_in(wants) => {
          ask(edit all, "s{number}", wants, "--cut-in --wait 0s ")
          last = all.size - 1
          if is_all_free(all, all[last]) { all[last].doing = :recording } else { _ = all.pop() }
        }
        :end(pick) => if not all.is_empty() {
          ended = all.remove(pick % all.size)
          ended.process.signal(if ended.doing is :recording { :term } else { :kill })
        }
        :stop_or_continue(pick) => if not all.is_empty() {
          edit engineer = all[pick % all.size]
          if engineer.doing is :recording { continue }
          engineer.process.signal(if engineer.doing is :waiting { :stop } else { :cont })
          engineer.doing = if engineer.doing is :waiting { :suspended } else { :waiting }
        }
      }

      wait(4s)
      for at in 0..all.size {
        if all[at].doing is :waiting and is_all_free(all, all[at]) and not gives_way(all, at) {
          all[at].doing = :recording
        }
      }

      expect status_lines().filter(line => not line.ends_with(": free")) == expected_status(all)
    }
  })
}
