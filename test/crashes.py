#!/usr/bin/env python3
"""gear itself is killed, and can't clean up."""
import fcntl
import itertools
import os
import signal
import unittest

from studio import (PATIENCE, RECORDS, RUN_RECORDER, TAKE, StudioTest, ageless, gives_up, held_by, is_running, left_by,
                    read, wait_for_file, wait_until, write)

OUTLIVES_GEAR = "trap 'touch hung-up' HUP; " + TAKE


class Crashes(StudioTest):
    def start_recorder(self, script):
        """Returns a session, and the process ID of its recorder, which starts no other process."""
        write("recorder", "echo $$ > pid; : > $0.started; exec sleep 100")
        ayu = self.start("Ayu", "gong", script).started()
        return ayu, int(read("pid"))

    def wait_for_status(self, expected):
        wait_until(lambda: ageless(self.status()) == expected, f"status to be {expected!r}")

    def test_status_names_the_recorder_that_a_killed_session_left_running(self):
        ayu, recorder = self.start_recorder(f"{RUN_RECORDER}; echo normalising")
        ayu.kill()
        self.wait_for_status(f"gong: {left_by(ayu, recorder)}\n")
        os.kill(recorder, signal.SIGTERM)
        self.wait_for_status("gong: free\n")

    def test_a_recorder_keeps_the_gear_of_three_killed_sessions_that_it_was_inside(self):
        write("middle", 'echo $PPID > middle.pid; exec "$PROGRAM" run --as Ayu recorder -- sh -c ". ./inner" Ayu')
        write("inner", f"echo $PPID > inner.pid; nohup {RUN_RECORDER}; echo done")
        ayu, recorder = self.start_recorder('exec "$PROGRAM" run --as Ayu mic -- sh middle')
        self.addCleanup(lambda: is_running(recorder) and os.kill(recorder, signal.SIGKILL))
        for pid in [ayu.pid, int(read("middle.pid")), int(read("inner.pid"))]:
            os.kill(pid, signal.SIGKILL)
        gear = ["gong", "mic", "recorder"]
        self.wait_for_status("".join(f"{piece}: {left_by(ayu, recorder)}\n" for piece in gear))
        self.assertEqual(self.once("gong"), gives_up("gong", f"gear: gong is {left_by(ayu, recorder)}\n"))
        os.kill(recorder, signal.SIGTERM)
        self.assertEqual(self.gear("run", *gear, "--", "true").returncode, 0)

    def test_a_waiter_is_told_once_more_when_a_killed_session_leaves_a_daemon(self):
        ayu, daemon = self.start_recorder(f"setsid {RUN_RECORDER} & exec sleep 100")
        budi = self.start("Budi", "gong", "true")
        self.wait_for_listing("Budi")
        with budi.paused():  # So that he looks once only the daemon is left.
            ayu.kill()
            wait_until(lambda: left_by(ayu, daemon) in ageless(self.status()), "the command to end")
        budi.says("killed")
        os.kill(daemon, signal.SIGTERM)
        self.assertEqual(budi.wait(PATIENCE), 0)
        self.assertEqual(ageless(budi.log()), f"gear: gong is {held_by(ayu)}\ngear: gong is {left_by(ayu, daemon)}\n")

    def test_a_stopped_session_is_not_called_killed(self):
        ayu, recorder = self.start_recorder(f"{RUN_RECORDER}; echo normalising > /dev/null")
        with ayu.paused():
            self.assertEqual(ageless(self.status()), f"gong: {held_by(ayu)}\n")
        os.kill(recorder, signal.SIGTERM)
        self.assertEqual((ayu.wait(PATIENCE), self.status()), (0, "gong: free\n"))

    def test_a_crashed_sessions_note_blocks_nobody(self):
        ayu = self.start("Ayu", "gong").started()
        ayu.kill()
        wait_until(lambda: self.status() == "gong: free\n", "the take to stop")
        self.assertIn("Ayu", read("studio/gong.lock"))
        self.assertEqual(self.once("gong"), RECORDS)

    def test_another_programs_lock_is_not_blamed_on_a_session_that_has_ended_or_crashed(self):
        stranger = "held by a process that has left no note"
        for has_crashed, mode in itertools.product([False, True], [fcntl.LOCK_EX, fcntl.LOCK_SH]):
            ayu = self.start("Ayu", "gong").started()
            if has_crashed:
                ayu.kill()
            ayu.finish()
            self.wait_for_status("gong: free\n")
            with open("studio/gong.lock", "r+") as file:
                fcntl.lockf(file, mode)
                self.assertEqual(self.status(), f"gong: {stranger}\n")
                self.assertEqual(self.once("gong"), gives_up("gong", f"gear: gong is {stranger}\n"))
            self.assertEqual(self.status(), "gong: free\n")

    def test_a_take_that_runs_on_keeps_its_gear_even_a_reclaimed_piece(self):
        ayu = self.start("Ayu", "gong slendro", OUTLIVES_GEAR).started()
        os.remove("studio/gong.lock")
        ayu.says("reclaimed it")
        ayu.kill()
        ayu.wait(PATIENCE)
        wait_for_file("hung-up")
        self.assertEqual(self.status().count("held by what Ayu's killed session"), 2)

        budi = self.start("Budi", "gong slendro", "true")
        budi.says("slendro is held by what Ayu's killed session")
        ayu.finish()
        self.assertEqual(budi.wait(PATIENCE), 0)

    def test_a_take_that_runs_on_keeps_a_piece_that_it_lost_and_got_back(self):
        ayu = self.start("Ayu", "gong", OUTLIVES_GEAR).started()
        with ayu.losing("gong"):
            budi = self.start("Budi", "gong").started()
        ayu.says("*** LOST gong ***")
        budi.finish()
        ayu.says("got gong back")
        self.assert_the_gong_outlasts_gear(ayu)

    def test_a_take_that_runs_on_keeps_a_piece_that_was_used_before_it_was_reclaimed(self):
        ayu = self.start("Ayu", "gong", OUTLIVES_GEAR).started()
        with ayu.losing("gong"):
            self.assertEqual(self.gear("run", "--as", "Budi", "gong", "--", "true").returncode, 0)
        ayu.says("has used it since")
        self.assert_the_gong_outlasts_gear(ayu)

    def assert_the_gong_outlasts_gear(self, ayu):
        ayu.kill()
        ayu.wait(PATIENCE)
        wait_for_file("hung-up")
        self.assertIn("gong: held by what Ayu's killed session", self.status())
        ayu.finish()
        wait_until(lambda: self.status() == "gong: free\n", "the take to stop")

    def test_a_command_that_closes_what_it_inherits_is_still_looked_after(self):
        write("recorder", TAKE)
        ayu = self.start("Ayu", "gong", "exec bash -c 'exec 47>&-; . ./recorder' $0").started()
        os.remove("studio/gong.lock")
        ayu.says("reclaimed it")
        self.assertEqual(ayu.finish(), 0)
        self.assertEqual(ayu.log(), "gear: the lock file of gong was deleted; reclaimed it\n")


unittest.main()
