#!/usr/bin/env python3
"""Someone tidies the shared folder during a take."""
import os
import subprocess
import unittest

from studio import PATIENCE, TAKE, StudioTest, ageless, held_by, read, wait_until, write


class Tidying(StudioTest):
    def test_deleted_and_replaced_lock_files_are_reclaimed(self):
        ayu = self.start("Ayu", "gong slendro").started()
        os.remove("studio/gong.lock")
        ayu.says("the lock file of gong was deleted; reclaimed it")
        write("fresh")
        os.rename("fresh", "studio/slendro.lock")
        ayu.says("the lock file of slendro was replaced; reclaimed it")
        self.assertEqual(self.status().count("held by Ayu"), 2)
        self.assertEqual(ayu.finish(), 0)

    def test_so_is_one_whose_folder_is_moved_away_and_each_reclaim_is_reported_once(self):
        os.chmod("studio", 0o750)
        ayu = self.start("Ayu", "gong").started()
        os.remove("studio/gong.lock")
        ayu.says("deleted")
        write("fresh", "tidied")
        os.rename("fresh", "studio/gong.lock")
        ayu.says("replaced")
        os.rename("studio", "attic")
        wait_until(lambda: ayu.log().count("reclaimed") == 3, "the third reclaim")
        self.assertEqual(os.stat("studio").st_mode & 0o7777, 0o750)
        self.assertEqual((ageless(self.status()), ayu.finish()), (f"gong: {held_by(ayu)}\n", 0))
        self.assertEqual(ayu.log().splitlines(), [
            f"gear: the lock file of gong was {how}; reclaimed it" for how in ["deleted", "replaced", "deleted"]
        ])

    def test_a_piece_that_another_session_gets_is_lost_and_the_take_goes_on(self):
        for own_code, code in [(0, 76), (3, 3)]:
            ayu = self.start("Ayu", "gong recorder", f"{TAKE}; exit {own_code}").started()
            with ayu.losing("gong"):
                budi = self.start("Budi", "gong").started()
            ayu.says("*** LOST gong ***")

            self.assertEqual(budi.finish(), 0)
            ayu.says("got gong back")
            self.assertIsNone(ayu.poll())
            self.assertEqual(ayu.finish(), code)
            self.assertEqual(ageless(ayu.log()).splitlines(), [
                f"gear: *** LOST gong *** Its lock file vanished, and it's now {held_by(budi)}. The take goes on.",
                "gear: got gong back",
                "gear: *** CHECK THIS TAKE *** It was without gong for some of the time.",
            ])

    def test_the_whole_folder_is_put_back_for_holders_and_waiters(self):
        os.chmod("studio", 0o2775)
        ayu = self.start("Ayu", "gong").started()
        budi = self.start("Budi", "gong")
        self.wait_for_listing("Budi")
        with budi.paused():  # So that he can't get in before the reclaim.
            os.rename("studio", "old")
            ayu.says("reclaimed it")
            self.assertEqual(os.stat("studio").st_mode & 0o7777, 0o2775)
        self.wait_for_listing("Budi")
        self.assertEqual((ayu.finish(), budi.started().finish()), (0, 0))

    def test_a_link_in_place_of_a_lock_file_is_never_written_through(self):
        ayu = self.start("Ayu", "gong").started()
        write("studio/take.wav", "music")
        os.symlink("take.wav", "link")
        os.rename("link", "studio/gong.lock")
        ayu.says("*** LOST gong ***")
        self.assertEqual(ayu.finish(), 76)
        self.assertEqual(read("studio/take.wav"), "music")

    def test_a_large_file_that_is_moved_over_a_lock_file_is_reclaimed(self):
        ayu = self.start("Ayu", "gong").started()
        write("fresh", "x" * (17 << 20))
        os.rename("fresh", "studio/gong.lock")
        ayu.says("the lock file of gong was replaced; reclaimed it")
        self.assertEqual(ayu.finish(), 0)

    def test_a_named_pipe_in_place_of_a_lock_file_stalls_nothing(self):
        ayu = self.start("Ayu", "gong").started()
        os.mkfifo("pipe")
        os.rename("pipe", "studio/gong.lock")
        ayu.says("*** LOST gong ***")
        self.assertIn("gong: unknown", self.status())
        os.remove("studio/gong.lock")
        ayu.says("got gong back")
        self.assertEqual(ayu.finish(), 76)

    def test_the_watch_goes_on_when_no_more_locks_fit_in_escrow(self):
        ayu = self.start("Ayu", "gong").started()

        def tidy():
            reclaims = ayu.log().count("reclaimed it")
            os.remove("studio/gong.lock")
            wait_until(lambda: ayu.log().count("reclaimed it") > reclaims, "a reclaim", 0.001)

        for _ in range(20_000):  # How many fit depends on the system's socket buffers.
            tidy()
            if "can't share the locks" in ayu.log():
                break
        tidy()
        self.assertEqual((ayu.finish(), ayu.log().count("can't share the locks")), (0, 1))

    def test_the_watch_goes_on_while_nobody_reads_the_messages(self):
        ayu, messages = self.start_stalled("Ayu", "gong")
        ayu.started()
        for _ in range(3):
            os.remove("studio/gong.lock")
            wait_until(lambda: "held by Ayu" in self.status(), "the gong to be reclaimed")

        os.remove("Ayu.started")
        wait_until(lambda: self.status() == "gong: free\n", "the gong to be released")
        self.assertEqual(messages.read().count("reclaimed it"), 3)
        self.assertEqual(ayu.wait(PATIENCE), 0)

    def test_the_take_goes_on_if_the_reader_of_the_messages_has_gone(self):
        ayu = self.start("Ayu", "gong", stderr=subprocess.PIPE).started()
        ayu.stderr.close()
        os.remove("studio/gong.lock")
        wait_until(lambda: "held by Ayu" in self.status(), "the gong to be reclaimed")
        self.assertEqual(ayu.finish(), 0)

    def test_messages_share_a_log_file_with_the_commands_own(self):
        ayu = self.start("Ayu", "gong", f"echo before >&2; {TAKE}; echo after >&2").started()
        os.remove("studio/gong.lock")
        ayu.says("reclaimed it")
        self.assertEqual(ayu.finish(), 0)
        self.assertEqual(ayu.log(), "before\ngear: the lock file of gong was deleted; reclaimed it\nafter\n")


unittest.main()
