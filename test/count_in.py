#!/usr/bin/env python3
"""The pause between getting the gear and starting the command."""
import os
import signal
import subprocess
import time
import unittest

from studio import PATIENCE, RECORDS, StudioTest, ageless, gives_up, held_by, read, wait_until

# A take that leaves the time at which it started.
STAMP = "date +%s.%N > $0.stamp"


def started_at(session):
    return float(read(f"{session.name}.stamp"))


class CountIn(StudioTest):
    def test_the_command_runs_after_a_count_in_on_free_gear(self):
        script = "echo recording; exit 3"
        ayu = self.gear("run", "--wait", "0s", "--count-in", "1s", "gong", "--", "sh", "-c", script)
        self.assertEqual(
            (ayu.returncode, ayu.stdout, ayu.stderr), (3, b"recording\n", b"gear: got gong; starting in 1s\n")
        )

    def test_the_gear_is_shown_as_held_and_nobody_else_gets_it(self):
        ayu = self.start("Ayu", "--count-in 2m recorder Big_Gong")
        ayu.says("gear: got big-gong, recorder; starting in 120s\n")
        self.assertEqual(ageless(self.status()), f"big-gong: {held_by(ayu)}\nrecorder: {held_by(ayu)}\n")
        for gear in ["big-gong", "--count-in 1s big-gong"]:
            self.assertEqual(self.once(gear), gives_up("big-gong", f"gear: big-gong is {held_by(ayu)}\n"))

    def test_the_whole_count_in_follows_a_wait(self):
        ayu = self.start("Ayu", "gong").started()
        budi = self.start("Budi", "--wait 20s --count-in 2500ms gong recorder", STAMP)
        budi.says("gong is held by Ayu")
        freed = time.time()
        ayu.finish()
        budi.says("starting")
        self.assertEqual(ageless(self.status()), f"gong: {held_by(budi)}\nrecorder: {held_by(budi)}\n")
        self.assertEqual(budi.wait(PATIENCE), 0)
        self.assertEqual(
            ageless(budi.log()), f"gear: gong is {held_by(ayu)}\ngear: got gong, recorder; starting in 3s\n"
        )
        self.assertGreaterEqual(started_at(budi) - freed, 2.5)

    def test_a_signal_ends_the_session_and_frees_its_gear(self):
        for kind in [signal.SIGINT, signal.SIGTERM, signal.SIGHUP]:
            ayu = self.start("Ayu", "--count-in 2m gong", STAMP)
            ayu.says("starting")
            ayu.send_signal(kind)
            self.assertEqual((ayu.wait(PATIENCE), ayu.log()), (-kind, "gear: got gong; starting in 120s\n"))
            self.assertEqual(self.once("gong"), RECORDS)
            self.assertFalse(os.path.exists("Ayu.stamp"))

    def test_so_does_one_that_came_while_it_was_suspended_past_the_end_of_its_count_in(self):
        ayu = self.start("Ayu", "--count-in 1s gong", STAMP)
        ayu.says("starting")
        ayu.pause()
        time.sleep(1)
        ayu.terminate()
        ayu.send_signal(signal.SIGCONT)
        self.assertEqual((ayu.wait(PATIENCE), self.status()), (-signal.SIGTERM, "gong: free\n"))
        self.assertFalse(os.path.exists("Ayu.stamp"))

    def test_harmless_signals_do_not_shorten_it_and_under_nohup_a_hangup_is_one(self):
        began = time.time()
        ayu = self.start("Ayu", "--count-in 1s gong", STAMP, under=["nohup"], stdout=subprocess.DEVNULL)
        ayu.says("starting")
        for kind in [signal.SIGHUP, signal.SIGWINCH, signal.SIGCHLD, signal.SIGSTOP, signal.SIGCONT]:
            ayu.send_signal(kind)
        self.assertEqual(ayu.wait(PATIENCE), 0)
        self.assertGreaterEqual(started_at(ayu) - began, 1)

    def test_a_deleted_lock_file_is_reclaimed(self):
        ayu = self.start("Ayu", "--count-in 2m gong")
        ayu.says("starting")
        os.remove("studio/gong.lock")
        ayu.says("the lock file of gong was deleted; reclaimed it")
        self.assertEqual(ageless(self.status()), f"gong: {held_by(ayu)}\n")

    def test_a_session_that_loses_a_piece_waits_empty_handed_and_counts_in_again(self):
        ayu = self.start("Ayu", "--count-in 2s drum gong", STAMP)
        ayu.says("starting")
        with ayu.losing("gong"):
            budi = self.start("Budi", "gong").started()
            time.sleep(2)
        ayu.says("gong is held by Budi")
        self.assertEqual(self.once("--cut-in drum"), RECORDS)

        freed = time.time()
        self.assertEqual((budi.finish(), ayu.wait(PATIENCE)), (0, 0))
        self.assertGreaterEqual(started_at(ayu) - freed, 2)
        self.assertEqual(ageless(ayu.log()).splitlines(), [
            "gear: got drum, gong; starting in 2s",
            f"gear: *** LOST gong *** Its lock file vanished, and it's now {held_by(budi)}. The count-in is called off.",
            f"gear: gong is {held_by(budi)}",
            "gear: got drum, gong; starting in 2s",
        ])

    def stalled_count_in(self, gear):
        ayu, messages = self.start_stalled("Ayu", gear, STAMP)
        wait_until(lambda: "gong: held by Ayu" in self.status(), "Ayu to get the gong")
        return ayu, messages

    def test_while_nobody_reads_the_announcement_the_locks_are_watched_and_the_time_has_not_begun(self):
        ayu, messages = self.stalled_count_in("--count-in 1s gong")
        os.remove("studio/gong.lock")
        wait_until(lambda: "gong: held by Ayu" in self.status(), "the gong to be reclaimed")
        time.sleep(1)
        unblocked = time.time()
        self.assertEqual(
            messages.read().lstrip(),
            "gear: got gong; starting in 1s\ngear: the lock file of gong was deleted; reclaimed it\n",
        )
        self.assertEqual(ayu.wait(PATIENCE), 0)
        self.assertGreaterEqual(started_at(ayu) - unblocked, 1)

    def test_after_a_loss_the_rest_is_put_back_though_nobody_reads_the_messages(self):
        ayu, messages = self.stalled_count_in("--count-in 1s drum gong")
        os.symlink("nowhere", "link")
        os.rename("link", "studio/gong.lock")
        wait_until(lambda: "drum: free" in self.status(), "the drum to be put back")
        self.assertIn("*** LOST gong ***", messages.read())
        self.assertEqual(ayu.wait(PATIENCE), 74)
        self.assertFalse(os.path.exists("Ayu.stamp"))

    def test_it_goes_on_if_the_reader_of_the_messages_has_gone(self):
        began = time.time()
        ayu, messages = self.stalled_count_in("--count-in 300ms gong")
        messages.close()
        self.assertEqual(ayu.wait(PATIENCE), 0)
        self.assertGreaterEqual(started_at(ayu) - began, 0.3)

    def test_hundreds_of_pieces_are_counted_in(self):
        gear = [f"p{number:03}" for number in range(400)]
        announcement = f"gear: got {', '.join(gear)}; starting in 1s\n"
        self.assertEqual(self.once(f"--count-in 300ms {' '.join(reversed(gear))}"), (0, "recording\n", announcement))

    def test_no_time_is_no_count_in(self):
        self.assertEqual(self.once("--count-in 0s gong"), RECORDS)

    def test_a_time_that_cannot_be_read_is_refused(self):
        code, output, error = self.once("--count-in soon gong")
        self.assertEqual((code, output), (2, ""))
        self.assertIn("--count-in has to be a length of time", error)


unittest.main()
