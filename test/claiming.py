#!/usr/bin/env python3
"""Getting the gear, and running the command."""
import fcntl
import os
import random
import signal
import struct
import subprocess
import sys
import time
import unittest

from studio import PATIENCE, RECORDS, StudioTest, gives_up, held_by, is_stopped, read, wait_until, write

KEYS = " ".join(f"key-{n}" for n in range(2000))  # These make an attempt long enough to hit.


# Runs its arguments with a socket of its own as descriptor 9, and files as 20 and 48.
CALLER = """
import os, socket, subprocess, sys
ours, theirs = socket.socketpair()
os.dup2(theirs.fileno(), 9)
os.dup2(os.open("low", os.O_WRONLY | os.O_CREAT), 20)
os.dup2(os.open("high", os.O_WRONLY | os.O_CREAT), 48)
sys.exit(subprocess.run(sys.argv[1:], pass_fds=[9, 20, 48]).returncode)
"""


def is_locked(path):
    """Looks at a lock without taking it, far sooner than `gear status` could."""
    with open(path) as file:
        question = struct.pack("hhqqi4x", fcntl.F_WRLCK, os.SEEK_SET, 0, 1, 0)
        return struct.unpack_from("h", fcntl.fcntl(file, fcntl.F_GETLK, question))[0] != fcntl.F_UNLCK


class Claiming(StudioTest):
    def test_the_command_gets_its_streams_and_arguments_as_they_are(self):
        script = 'cat; printf %s "$0" >&2; exit 7'
        result = self.gear("run", "gong", "--", "sh", "-c", script, b"-\xff x", input=b"music")
        self.assertEqual((result.returncode, result.stdout, result.stderr), (7, b"music", b"-\xff x"))

    def test_anyone_can_use_the_lock_files_and_the_command_keeps_its_umask(self):
        result = self.gear("run", "gong", "--", "sh", "-c", "umask", umask=0o077)
        self.assertEqual(result.stdout, b"0077\n")
        self.assertEqual(os.stat("studio/gong.lock").st_mode & 0o777, 0o666)

    def test_the_command_gets_the_descriptor_of_a_process_substitution(self):
        script = '"$PROGRAM" run gong -- cat <(echo music) > take.wav'
        subprocess.run(["bash", "-c", script], timeout=PATIENCE, check=True)
        self.assertEqual(read("take.wav"), "music\n")

    def test_the_command_gets_none_of_the_callers_low_descriptors_not_even_a_socket(self):
        script = "for n in $(seq 3 50); do if [ -e /proc/$$/fd/$n ]; then echo $n; fi; done"
        ayu = self.start("Ayu", "gong", script, [sys.executable, "-c", CALLER], stdout=subprocess.PIPE)
        self.assertEqual((ayu.communicate(timeout=PATIENCE)[0], ayu.returncode), (b"47\n48\n", 0))

    def test_a_tight_limit_on_open_files(self):
        script = 'ulimit -n 64; exec "$PROGRAM" run gong -- true'
        self.assertEqual(subprocess.run(["sh", "-c", script], timeout=PATIENCE).returncode, 0)

    def test_a_command_that_cannot_run(self):
        write("not-executable")
        self.assertEqual(self.gear("run", "gong", "--", "./not-executable").returncode, 126)
        self.assertEqual(self.gear("run", "gong", "--", "./missing").returncode, 127)

    def test_a_mistake_is_reported_without_waiting_for_the_gear(self):
        self.start("Ayu", "gong").started()
        for arguments, code in [("run gong -- ./recrod", 127), ("run ../gong -- true", 2), ("run gong true", 2),
                                ("--dir stduio run gong -- true", 74)]:
            self.assertEqual(self.gear(*arguments.split()).returncode, code, arguments)

    def test_a_script_with_no_first_line_or_a_link_for_a_lock_file_is_refused_and_keeps_nothing(self):
        write("take", "echo recording")
        os.chmod("take", 0o755)
        self.assertEqual(self.gear("run", "gong", "--", "./take").returncode, 126)
        write("studio/take.wav", "music")
        os.symlink("take.wav", "studio/mic.lock")
        self.assertEqual(self.once("gong mic")[:2], (74, ""))
        self.assertEqual((read("studio/take.wav"), self.once("gong")), ("music", RECORDS))

    def test_a_lock_file_of_any_age_is_held_until_the_take_ends(self):
        ayu = self.start("Ayu", "gong").started()
        os.utime("studio/gong.lock", (0, 0))
        budi = self.start("Budi", "gong", "true")
        budi.says(f"gong is held by Ayu (pid {ayu.pid} ")
        self.assertEqual(self.once("gong"), gives_up("gong", f"gear: gong is {held_by(ayu)}\n"))
        self.assertIsNone(budi.poll())
        self.assertEqual(ayu.finish(), 0)
        self.assertEqual(budi.wait(PATIENCE), 0)
        self.assertEqual(self.status(), "gong: free\n")

    def test_a_session_with_thousands_of_pieces(self):
        gear = " ".join(f"key-{n}" for n in range(2000))
        ayu = self.start("Ayu", gear).started()
        self.assertEqual(self.status().count("held by Ayu"), 2000)
        self.assertEqual((ayu.finish(), ayu.log()), (0, ""))

    def test_a_waiter_that_is_suspended_during_an_attempt_holds_nothing(self):
        budi = self.start("Budi", "zither").started()
        write("studio/key-0.lock")
        waiters, deadline = [], time.monotonic() + PATIENCE
        while len(waiters) < 3:
            self.assertLess(time.monotonic(), deadline)

            # SIGTSTP only stops a job whose parent is in the same session, as a shell is.
            ayu = self.start("Ayu", f"{KEYS} zither", "true", start_new_session=False, preexec_fn=os.setpgrp)
            wait_until(lambda: is_locked("studio/key-0.lock") or ayu.log(), "an attempt", 0.0001)
            if ayu.log():  # Only the first attempt locks anything, and that was missed.
                ayu.kill()
                continue
            ayu.send_signal(signal.SIGTSTP)
            wait_until(lambda: is_stopped(ayu.pid), "Ayu to be suspended")
            self.assertEqual(self.status().count(": free"), 2000)
            ayu.send_signal(signal.SIGCONT)
            ayu.says("zither is held by Budi")
            waiters.append(ayu)
        self.assertEqual([budi.finish(), *(ayu.wait(PATIENCE) for ayu in waiters)], [0] * 4)

    def test_a_waiter_locks_nothing_that_sigstop_could_leave_it_holding(self):
        budi = self.start("Budi", "zither").started()
        ayu = self.start("Ayu", f"{KEYS} zither", "true")
        ayu.says("zither is held by Budi")
        deadline = time.monotonic() + 2
        while time.monotonic() < deadline:
            self.assertFalse(is_locked("studio/key-0.lock"))
            time.sleep(0.001)
        self.assertEqual((budi.finish(), ayu.wait(PATIENCE)), (0, 0))

    def test_a_crowd_never_shares_a_piece(self):
        def take(gear):  # mkdir fails if another take has marked the same piece.
            return f"mkdir {gear} && sleep 0.02 && rmdir {gear}"

        chooser = random.Random(1)
        gear = ["gong", "kendang", "pelog", "recorder", "slendro", "suling"]
        wants = [" ".join(chooser.sample(gear, 3)) for _ in range(40)]
        crowd = [self.start(f"s{n}", want, take(want)) for n, want in enumerate(wants)]
        self.assertEqual([session.wait(4 * PATIENCE) for session in crowd], [0] * len(crowd))


unittest.main()
