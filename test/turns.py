#!/usr/bin/env python3
"""Sessions take turns for the gear."""
import os
import re
import subprocess
import threading
import time
import unittest

from studio import PATIENCE, RECORDS, StudioTest, fill, gives_up, held_by, read, wait_until, where


def giving_way(waiter, pieces):
    return f"gear: giving way to {waiter.name} {where(waiter.pid)}, who is next for {pieces}\n"


class Turns(StudioTest):
    def queue(self, name, gear, script="echo $0 >> order", **options):
        session = self.start(name, gear, script, **options)
        self.wait_for_listing(name)
        return session

    def line(self):
        """Returns status's lines about waiters, in the form "Budi: gong, recorder (next)"."""
        return [f"{name}: {rest}" for name, rest in re.findall(r"waiting: (\w+) .*, wants (.*)", self.status())]

    def budi_is_next(self, *take, **options):
        """Returns Budi, who's next for the gong and the recorder, and Citra, who has the recorder."""
        ayu = self.start("Ayu", "gong").started()
        budi = self.queue("Budi", "gong recorder")
        citra = self.start("Citra", "recorder", *take, **options).started()
        self.assertEqual(self.line(), ["Budi: gong, recorder"])
        self.assertEqual(ayu.finish(), 0)
        self.assertEqual(self.line(), ["Budi: gong, recorder (next)"])
        return budi, citra

    def assert_order(self, *sessions):
        self.assertEqual([session.wait(PATIENCE) for session in sessions], [0] * len(sessions))
        self.assertEqual(read("order").split(), [session.name for session in sessions])

    def pipe(self):
        reader, writer = os.pipe()
        self.addCleanup(os.close, reader)
        self.addCleanup(os.close, writer)
        return reader, writer

    def test_waiters_start_in_order_and_a_holder_that_asks_again_goes_last(self):
        ayu = self.start("Ayu", "gong").started()
        waiters = [self.queue(name, "gong") for name in ("Budi", "Citra", "Dewi")]
        time.sleep(1)  # So that their pauses are long.
        ayu.finish()
        self.assert_order(*waiters, self.start("Ayu", "gong", "echo $0 >> order"))

    def test_a_later_session_leaves_the_next_waiters_gear_alone_and_no_other(self):
        budi, citra = self.budi_is_next()
        self.assertIn("gong: free\n", self.status())
        self.assertEqual(self.once("pelog gong"), gives_up("gong", giving_way(budi, "gong")))
        self.assertEqual(self.once("pelog"), RECORDS)
        citra.finish()
        self.assert_order(budi)

    def test_a_session_that_cuts_in_only_waits_for_held_gear(self):
        budi, citra = self.budi_is_next()
        held = f"gear: recorder is {held_by(citra)}\n"
        self.assertEqual(self.once("--cut-in gong"), RECORDS)
        self.assertEqual(self.once("--cut-in recorder"), gives_up("recorder", held))
        self.assertEqual(self.once("recorder gong"),
                         gives_up("recorder", held + giving_way(budi, "gong, recorder")))
        citra.finish()
        self.assert_order(budi)

    def test_a_waiter_that_is_giving_way_says_so_once_and_has_no_turn(self):
        budi, citra = self.budi_is_next()
        dewi = self.queue("Dewi", "gong pelog")
        self.assertEqual(self.once("pelog"), RECORDS)
        time.sleep(1.5)
        self.assertEqual(self.line(), ["Budi: gong, recorder (next)", "Dewi: gong, pelog"])
        self.assertEqual(dewi.log(), giving_way(budi, "gong"))
        citra.finish()
        self.assert_order(budi, dewi)

    def test_a_stopped_waiter_loses_its_turn_until_it_goes_on_and_a_killed_one_for_good(self):
        budi, _ = self.budi_is_next()
        with budi.paused():
            time.sleep(3)
            self.assertEqual((self.line(), self.once("gong")), (["Budi: gong, recorder (suspended)"], RECORDS))
        wait_until(lambda: "(next)" in self.status(), "Budi to go on")
        self.assertEqual(self.once("gong"), gives_up("gong", giving_way(budi, "gong")))
        budi.kill()
        budi.wait(PATIENCE)
        self.assertEqual((self.line(), self.once("gong")), ([], RECORDS))

    def test_a_waiter_has_its_turn_back_after_the_folder_is_tidied(self):
        budi, citra = self.budi_is_next()
        with budi.paused():  # So that he can't get in before the reclaim.
            for name in os.listdir("studio"):
                os.remove(f"studio/{name}")
            citra.says("reclaimed it")
        time.sleep(2)
        self.assertEqual(self.once("gong"), gives_up("gong", giving_way(budi, "gong")))
        self.assertEqual(citra.finish(), 0)
        self.assert_order(budi)

    def test_a_killed_sessions_leftovers_count_as_an_earlier_holder(self):
        budi, citra = self.budi_is_next(under=["nohup"], stdout=subprocess.DEVNULL)
        self.assertEqual(self.once("gong"), gives_up("gong", giving_way(budi, "gong")))
        citra.kill()
        wait_until(lambda: "killed session" in self.status(), "Citra to be killed")
        self.assertEqual((self.line(), self.once("gong")), (["Budi: gong, recorder"], RECORDS))
        citra.finish()
        self.assert_order(budi)

    def test_no_crowd_gets_a_waiters_gear_as_its_turn_comes_or_as_it_starts(self):
        keys = " ".join(f"key-{n}" for n in range(100))  # These make Budi's own attempt long.

        def try_for(piece):
            while budi.poll() is None:
                self.gear("run", "--wait", "0s", piece, "--", "sh", "-c", "[ -e order ] || touch jumped")

        for _ in range(5):
            ayu = self.start("Ayu", f"{keys} zither").started()
            budi = self.queue("Budi", f"{keys} zither")
            crowd = [threading.Thread(target=try_for, args=[piece]) for piece in ("key-0", "zither", "zither")]
            for thread in crowd:
                thread.start()
            ayu.finish()
            for thread in crowd:
                thread.join()
            self.assert_order(budi)
            self.assertFalse(os.path.exists("jumped"))
            os.remove("order")

    def test_a_waiter_with_thousands_of_pieces_keeps_its_turn(self):
        keys = sorted(f"key-{n}" for n in range(2000))
        ayu = self.start("Ayu", " ".join(keys)).started()
        budi = self.queue("Budi", " ".join(keys) + " zither")
        citra = self.start("Citra", "zither").started()
        ayu.finish()
        for _ in range(3):
            self.assertEqual(self.once(" ".join(keys)), gives_up("key-0", giving_way(budi, ", ".join(keys))))
            time.sleep(1)
        citra.finish()
        self.assert_order(budi)

    def test_a_waiter_that_is_stuck_on_its_first_message_is_listed_as_suspended(self):
        reader, writer = self.pipe()
        fill(writer)
        ayu = self.start("Ayu", "gong").started()
        budi = self.queue("Budi", "gong", stderr=writer)
        time.sleep(3)
        self.assertEqual(self.line(), ["Budi: gong (suspended)"])
        os.read(reader, 1 << 20)
        wait_until(lambda: self.line() == ["Budi: gong"], "Budi to go on")
        self.assertEqual((ayu.finish(), budi.wait(PATIENCE)), (0, 0))

    def test_a_waiter_that_gives_up_leaves_the_line_before_it_says_so(self):
        reader, writer = self.pipe()
        ayu = self.start("Ayu", "gong").started()
        budi = self.queue("Budi", "--wait 3s gong", stderr=writer)
        self.assertIn(b"gong is held by Ayu", os.read(reader, 1000))
        fill(writer)
        wait_until(lambda: self.line() == [], "Budi to leave")
        self.assertIsNone(budi.poll())
        os.read(reader, 1 << 20)
        self.assertEqual((budi.wait(PATIENCE), ayu.finish()), (75, 0))


unittest.main()
