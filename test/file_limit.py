#!/usr/bin/env python3
"""Free gear that nobody touches, near the limit on open files."""
import itertools
import subprocess
import unittest

from studio import PATIENCE, PROGRAM, StudioTest, read


class FileLimit(StudioTest):
    def outcome(self, limit, pieces, options, depth=0):
        """Returns 0 if the session records after one count-in, or 74 if it stops with the reason."""
        gear = [f"p{number}" for number in range(pieces)]
        command = [PROGRAM, "run", *options.split(), *gear, "--", "echo", "recording"]
        for at in range(depth):
            command = [PROGRAM, "run", f"outer{at}", "--", *command]

        # The log's size is limited too, in case the session never ends.
        script = f'ulimit -n {limit} && ulimit -f 1000 && exec "$@"'
        with open("log", "w") as log:
            result = subprocess.run(["sh", "-c", script, "sh", *command], stdin=subprocess.DEVNULL, stderr=log,
                                    stdout=subprocess.PIPE, text=True, timeout=PATIENCE, start_new_session=True)
        log, count_ins = read("log"), options.count("--count-in")
        self.assertNotIn("LOST", log[:10000])
        if result.returncode == 0:
            self.assertEqual((result.stdout, log.count("starting in")), ("recording\n", count_ins))
        else:
            self.assertEqual((result.returncode, result.stdout), (74, ""), log)
            self.assertRegex(log, r"gear: .*: too many files are open\n$")
            self.assertLessEqual(log.count("starting in"), count_ins)
        return result.returncode

    def test_a_count_in_at_the_limit_ends(self):
        self.outcome(1024, 506, "--wait 0s --count-in 300ms")
        self.outcome(64, 26, "--wait 0s --count-in 300ms")

    def test_any_number_of_pieces_records_or_stops_with_the_reason(self):
        waits, count_ins = ["", "--wait 0s"], ["", "--count-in 1ms"]
        for limit, wait, count_in, depth in itertools.product([64, 65], waits, count_ins, [0, 1]):
            print(f"trying {limit=} {wait=} {count_in=} {depth=}")
            codes = [self.outcome(limit, pieces, f"{wait} {count_in}", depth) for pieces in range(20, 31)]
            self.assertEqual((codes[0], codes[-1], codes), (0, 74, sorted(codes)))

    def test_so_does_one_piece_under_any_limit(self):
        for count_in, depth in itertools.product(["", "--count-in 1ms"], [0, 3]):
            print(f"trying {count_in=} {depth=}")
            codes = [self.outcome(limit, 1, count_in, depth) for limit in reversed(range(12, 70))]
            self.assertEqual((codes[0], codes[-1], codes), (0, 74, sorted(codes)))


unittest.main()
