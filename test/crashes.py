#!/usr/bin/env python3
"""gear itself is killed, and can't clean up."""
import os
import signal
import unittest

from studio import PATIENCE, TAKE, StudioTest, read, wait_for_file, wait_until, write

OUTLIVES_GEAR = "trap 'touch hung-up' HUP; " + TAKE


class Crashes(StudioTest):
    def test_a_crashed_sessions_note_blocks_nobody(self):
        ayu = self.start("Ayu", "gong").started()
        ayu.kill()
        wait_until(lambda: self.status() == "gong: free\n", "the take to stop")
        self.assertIn("Ayu", read("studio/gong.lock"))
        self.assertEqual(self.gear("run", "--wait", "0s", "gong", "--", "true").returncode, 0)

    def test_a_take_that_runs_on_keeps_its_gear_even_a_reclaimed_piece(self):
        ayu = self.start("Ayu", "gong slendro", OUTLIVES_GEAR).started()
        os.remove("studio/gong.lock")
        ayu.says("reclaimed it")
        ayu.kill()
        ayu.wait(PATIENCE)
        wait_for_file("hung-up")
        self.assertEqual(self.status().count("held by Ayu"), 2)

        budi = self.start("Budi", "gong slendro", "true")
        budi.says("slendro is held by Ayu")
        ayu.finish()
        self.assertEqual(budi.wait(PATIENCE), 0)

    def test_a_take_that_runs_on_keeps_a_piece_that_it_lost_and_got_back(self):
        ayu = self.start("Ayu", "gong", OUTLIVES_GEAR).started()
        ayu.pause()  # So that Budi wins the race.
        os.remove("studio/gong.lock")
        budi = self.start("Budi", "gong").started()
        ayu.send_signal(signal.SIGCONT)
        ayu.says("*** LOST gong ***")
        budi.finish()
        ayu.says("got gong back")
        self.assert_the_gong_outlasts_gear(ayu)

    def test_a_take_that_runs_on_keeps_a_piece_that_was_used_before_it_was_reclaimed(self):
        ayu = self.start("Ayu", "gong", OUTLIVES_GEAR).started()
        ayu.pause()
        os.remove("studio/gong.lock")
        self.assertEqual(self.gear("run", "--as", "Budi", "gong", "--", "true").returncode, 0)
        ayu.send_signal(signal.SIGCONT)
        ayu.says("has used it since")
        self.assert_the_gong_outlasts_gear(ayu)

    def assert_the_gong_outlasts_gear(self, ayu):
        ayu.kill()
        ayu.wait(PATIENCE)
        wait_for_file("hung-up")
        self.assertIn("gong: held by Ayu", self.status())
        ayu.finish()
        wait_until(lambda: self.status() == "gong: free\n", "the take to stop")

    def test_a_command_that_closes_what_it_inherits_is_still_looked_after(self):
        write("recorder", TAKE)
        ayu = self.start("Ayu", "gong", "exec bash -c 'exec 47>&-; . ./recorder' $0").started()
        os.remove("studio/gong.lock")
        ayu.says("reclaimed it")
        self.assertEqual(ayu.finish(), 0)
        self.assertEqual(ayu.log(), "gear: the lock file of gong was deleted; reclaimed it\n")


unittest.main()
