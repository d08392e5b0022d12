#!/usr/bin/env python3
"""Free gear that nobody touches, near the limit on open files."""
import subprocess
import unittest

from studio import PATIENCE, PROGRAM, StudioTest, read


class FileLimit(StudioTest):
    def outcome(self, limit, pieces, options):
        """Returns 0 if the session records after one count-in, or 74 if it stops with the reason."""
        gear = [f"p{number}" for number in range(pieces)]
        command = [PROGRAM, "run", *options.split(), *gear, "--", "echo", "recording"]

        # The log's size is limited too, in case the session never ends.
        script = f'ulimit -n {limit} && ulimit -f 1000 && exec "$@"'
        with open("log", "w") as log:
            result = subprocess.run(["sh", "-c", script, "sh", *command], stdin=subprocess.DEVNULL, stderr=log,
                                    stdout=subprocess.PIPE, text=True, timeout=PATIENCE, start_new_session=True)
        log, count_ins = read("log"), options.count("--count-in")
        self.assertNotIn("LOST", log[:10000])
        if result.returncode == 0:
            self.assertEqual((result.stdout, log.count("starting in")), ("recording\n", count_ins))
        else:
            self.assertEqual((result.returncode, result.stdout), (74, ""), log)
            self.assertRegex(log, r"gear: .*: too many files are open\n$")
            self.assertLessEqual(log.count("starting in"), count_ins)
        return result.returncode

    def test_a_count_in_at_the_limit_ends(self):
        self.outcome(1024, 506, "--wait 0s --count-in 300ms")
        self.outcome(64, 26, "--wait 0s --count-in 300ms")


unittest.main()
