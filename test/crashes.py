#!/usr/bin/env python3
"""gear itself is killed, and can't clean up."""
import os
import unittest

from studio import PATIENCE, TAKE, StudioTest, read, wait_for_file, wait_until, write


class Crashes(StudioTest):
    def test_a_crashed_sessions_note_blocks_nobody(self):
        ayu = self.start("Ayu", "gong").started()
        ayu.kill()
        wait_until(lambda: self.status() == "gong: free\n", "the take to stop")
        self.assertIn("Ayu", read("studio/gong.lock"))
        self.assertEqual(self.gear("run", "--wait", "0s", "gong", "--", "true").returncode, 0)

    def test_a_take_that_runs_on_keeps_its_gear_even_a_reclaimed_piece(self):
        ayu = self.start("Ayu", "gong slendro", "trap 'touch hung-up' HUP; " + TAKE).started()
        os.remove("studio/gong.lock")
        ayu.says("reclaimed it")
        ayu.kill()
        ayu.wait(PATIENCE)
        wait_for_file("hung-up")
        self.assertEqual(self.status().count("held by Ayu"), 2)

        budi = self.start("Budi", "gong slendro", "true")
        budi.says("slendro is held by Ayu")
        ayu.finish()
        self.assertEqual(budi.wait(PATIENCE), 0)

    def test_a_command_that_closes_what_it_inherits_is_still_looked_after(self):
        write("recorder", TAKE)
        ayu = self.start("Ayu", "gong", "exec bash -c 'exec 47>&-; . ./recorder' $0").started()
        os.remove("studio/gong.lock")
        ayu.says("reclaimed it")
        self.assertEqual(ayu.finish(), 0)
        self.assertEqual(ayu.log(), "gear: the lock file of gong was deleted; reclaimed it\n")


unittest.main()
