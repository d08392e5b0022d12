#!/usr/bin/env python3
"""Sessions take turns for the gear."""
import fcntl
import os
import re
import time
import unittest

from studio import PATIENCE, StudioTest, wait_until


def fill(pipe):
    os.write(pipe, b"." * fcntl.fcntl(pipe, fcntl.F_GETPIPE_SZ))


class Turns(StudioTest):
    def queue(self, name, gear, script="echo $0 >> order", **options):
        session = self.start(name, gear, script, **options)
        wait_until(lambda: f"waiting: {name} " in self.status(), f"{name} to be listed")
        return session

    def line(self):
        """Returns status's lines about waiters, in the form "Budi: gong, recorder (next)"."""
        return [f"{name}: {rest}" for name, rest in re.findall(r"waiting: (\w+) .*, wants (.*)", self.status())]

    def pipe(self):
        reader, writer = os.pipe()
        self.addCleanup(os.close, reader)
        self.addCleanup(os.close, writer)
        return reader, writer

    def test_a_waiter_that_is_stuck_on_its_first_message_is_listed_as_suspended(self):
        reader, writer = self.pipe()
        fill(writer)
        ayu = self.start("Ayu", "gong").started()
        budi = self.queue("Budi", "gong", stderr=writer)
        time.sleep(3)
        self.assertEqual(self.line(), ["Budi: gong (suspended)"])
        os.read(reader, 1 << 20)
        wait_until(lambda: self.line() == ["Budi: gong"], "Budi to go on")
        self.assertEqual((ayu.finish(), budi.wait(PATIENCE)), (0, 0))

    def test_a_waiter_that_gives_up_leaves_the_line_before_it_says_so(self):
        reader, writer = self.pipe()
        ayu = self.start("Ayu", "gong").started()
        budi = self.queue("Budi", "--wait 3s gong", stderr=writer)
        self.assertIn(b"gong is held by Ayu", os.read(reader, 1000))
        fill(writer)
        wait_until(lambda: self.line() == [], "Budi to leave")
        self.assertIsNone(budi.poll())
        os.read(reader, 1 << 20)
        self.assertEqual((budi.wait(PATIENCE), ayu.finish()), (75, 0))


unittest.main()
