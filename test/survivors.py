#!/usr/bin/env python3
"""Who is named as the holder, whatever has become of a session and of what it started."""
import fcntl
import json
import os
import random
import signal
import sys
import threading
import time
import unittest

from studio import (PATIENCE, StudioTest, ageless, gives_up, held_by, is_running, left_by, read, wait_for_file,
                    wait_until, where, write)

# Whether a process that does this still keeps the gear.
KEEPS_GEAR = {
    "pass": True,
    "os.setpgrp()": True,
    "os.setsid()": True,
    "os.dup2(47, 200); os.close(47)": True,
    "os.dup(47)": True,
    "os.close(47)": False,
    "os.dup2(socket.socket(socket.AF_UNIX).detach(), 47)": False,
}

# Starts a process for each line that it's given. Each lasts until its file is gone.
COMMAND = """
import os, socket, sys, time
for at, line in enumerate(sys.argv[2:]):
    if os.fork() == 0:
        exec(line)
        name = f"{sys.argv[1]}.{at}"
        with open(f"{name}.new", "w") as file:
            print(os.getpid(), file=file)
        os.rename(f"{name}.new", name)
        while os.path.exists(name):
            time.sleep(0.02)
        os._exit(0)
time.sleep(100)
"""


def edit_note(**changes):
    note = json.loads(read("studio/gong.lock"))
    write("studio/gong.lock", json.dumps({**note, "session": {**note["session"], **changes}}))


class Survivors(StudioTest):
    def start_take(self, name, gear, lines):
        """Returns the session, and the process IDs of those that will keep its gear."""
        write("command.py", COMMAND)
        words = " ".join(f"'{line}'" for line in lines)
        session = self.start(name, gear, f"echo $$ > $0.pid; exec '{sys.executable}' command.py $0 {words}")
        for at in range(len(lines)):
            wait_for_file(f"{name}.{at}")
        return session, [int(read(f"{name}.{at}")) for at, line in enumerate(lines) if KEEPS_GEAR[line]]

    def kill(self, session):
        """Kills gear, which is left as a zombie, and waits for its command to end."""
        session.kill()
        os.waitid(os.P_PID, session.pid, os.WEXITED | os.WNOWAIT)
        self.wait_for_end(int(read(f"{session.name}.pid")))

    def wait_for_end(self, pid):
        wait_until(lambda: not is_running(pid), f"{pid} to end")

    def assert_holder(self, piece, holder):
        self.assertIn(f"{piece}: {holder}", ageless(self.status()).splitlines())
        self.assertEqual(self.once(piece), gives_up(piece, f"gear: {piece} is {holder}\n"))

    def test_the_processes_that_are_named_are_exactly_those_that_keep_the_gear(self):
        self.kill(self.start_take("Other", "drum", ["pass"])[0])  # Its process is never among them.
        chooser = random.Random(1)
        for at, first in enumerate(line for line, keeps in KEEPS_GEAR.items() if keeps):
            lines, piece = [first, *chooser.choices(list(KEEPS_GEAR), k=at + 1)], f"gong{at}"
            with self.subTest(lines):
                ayu, keepers = self.start_take(f"Ayu{at}", piece, lines)
                if at % 2:
                    os.remove(f"studio/{piece}.lock")
                    ayu.says("reclaimed it")
                self.assert_holder(piece, held_by(ayu))
                ayu.pause()
                self.assert_holder(piece, held_by(ayu))

                self.kill(ayu)
                while keepers:
                    self.assert_holder(piece, left_by(ayu, *keepers))
                    ayu.wait()
                    os.kill(keepers[-1], signal.SIGKILL)
                    self.wait_for_end(keepers.pop())
                self.assertIn(f"{piece}: free\n", self.status())

    def test_a_waiter_is_not_told_again_when_the_pids_change(self):
        ayu, (first, second) = self.start_take("Ayu", "gong", ["pass", "pass"])
        self.kill(ayu)
        budi = self.start("Budi", "drum gong", "true")
        budi.says("gong is held")
        os.kill(first, signal.SIGKILL)
        self.wait_for_end(first)
        for _ in range(2):  # Each of his attempts makes this file again.
            os.remove("studio/drum.lock")
            wait_for_file("studio/drum.lock")
        os.kill(second, signal.SIGKILL)
        self.assertEqual(budi.wait(PATIENCE), 0)
        self.assertEqual(ageless(budi.log()), f"gear: gong is {left_by(ayu, first, second)}\n")

    def test_a_loss_names_what_a_killed_session_left(self):
        budi = self.start("Budi", "gong").started()
        with budi.losing("gong"):
            ayu, keepers = self.start_take("Ayu", "gong", ["pass"])
            self.kill(ayu)
        budi.says("*** LOST gong ***")
        self.assertIn(f"it's now {left_by(ayu, *keepers)}. The take goes on.", ageless(budi.log()))
        self.assertEqual(budi.finish(), 76)

    def test_the_age_counts_from_the_start_of_the_take(self):
        ayu, keepers = self.start_take("Ayu", "gong", ["pass"])
        time.sleep(2)
        self.kill(ayu)
        self.assertEqual(ageless(self.status()), f"gong: {left_by(ayu, *keepers)}\n")
        self.assertNotRegex(self.status(), "for [01]s")

    def test_a_reused_pid_does_not_make_a_killed_session_look_alive(self):
        ayu, keepers = self.start_take("Ayu", "gong", ["pass"])
        self.kill(ayu)
        edit_note(pid=self.start("Budi", "drum").started().pid)
        self.assert_holder("gong", left_by(ayu, *keepers))

    def test_a_session_on_another_machine_is_told_apart_too_but_no_pids_are_shown(self):
        ayu, _ = self.start_take("Ayu", "gong", ["pass"])
        ayu.pause()
        edit_note(host="annex", pid=1 << 23)
        self.assert_holder("gong", f"held by Ayu (pid {1 << 23} on annex) for AGE")
        self.kill(ayu)
        self.assert_holder("gong", "held by what Ayu's killed session left running (on annex) for AGE")

    def test_a_live_session_of_an_earlier_release_is_not_called_killed(self):
        session = {"name": "Ayu", "pid": os.getpid(), "host": os.uname().nodename}
        with open("studio/gong.lock", "w") as file:
            print(json.dumps({"session": session, "since": time.strftime("%FT%TZ", time.gmtime()), "wants": []}),
                  file=file, flush=True)
            fcntl.lockf(file, fcntl.LOCK_EX, 2)
            self.assert_holder("gong", f"held by Ayu {where(os.getpid())} for AGE")

    def test_sessions_that_come_and_go_are_never_called_killed(self):
        gear = [f"key-{n}" for n in range(50)]
        results = []

        def take_turns():
            for _ in range(20):
                results.append(self.gear("run", *gear, "--", "true", text=True))

        crowd = [threading.Thread(target=take_turns) for _ in range(3)]
        for thread in crowd:
            thread.start()
        seen = ""
        while any(thread.is_alive() for thread in crowd):
            seen += self.status()
        self.assertEqual([result.returncode for result in results], [0] * 60)
        self.assertNotIn("killed", seen + "".join(result.stderr for result in results))

    def test_a_killed_session_with_thousands_of_pieces(self):
        ayu, keepers = self.start_take("Ayu", " ".join(f"key-{n}" for n in range(2000)), ["pass"])
        self.kill(ayu)
        self.assertEqual(ageless(self.status()).count(left_by(ayu, *keepers)), 2000)


unittest.main()
