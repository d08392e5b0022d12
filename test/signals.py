#!/usr/bin/env python3
"""Passing signals along."""
import os
import signal
import unittest

from studio import PATIENCE, TAKE, StudioTest, read, wait_for_file


class Signals(StudioTest):
    def test_each_signal_reaches_the_take_once(self):
        names = ["INT", "TERM", "HUP", "QUIT", "USR1", "USR2", "ALRM", "WINCH"]
        traps = "".join(f"trap 'echo got >> {name}' {name}; " for name in names)
        ayu = self.start("Ayu", "gong", "ulimit -c 0; " + traps + TAKE).started()
        for name in names:
            os.killpg(ayu.pid, signal.Signals[f"SIG{name}"])  # As a terminal does.
            wait_for_file(name)
        self.assertIn("held by Ayu", self.status())
        self.assertEqual(ayu.finish(), 0)
        self.assertEqual([read(name) for name in names], ["got\n"] * len(names))

    def test_gear_ends_by_the_signal_that_ended_the_take(self):
        ayu = self.start("Ayu", "gong").started()
        ayu.terminate()
        self.assertEqual(ayu.wait(PATIENCE), -signal.SIGTERM)
        self.assertEqual(self.status(), "gong: free\n")

    def test_a_take_that_is_killed_gives_the_code_that_a_shell_would(self):
        self.assertEqual(self.start("Ayu", "gong", "kill -KILL $$").wait(PATIENCE), 137)


unittest.main()
