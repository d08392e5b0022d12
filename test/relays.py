#!/usr/bin/env python3
"""One signal reaches a recorder once, however many sessions it's inside."""
import os
import signal
import sys
import unittest

from studio import PATIENCE, StudioTest, read, wait_for_file, wait_until, write

FATAL = ["SIGINT", "SIGTERM", "SIGHUP", "SIGQUIT", "SIGUSR1", "SIGUSR2", "SIGALRM"]

# Counts one kind of signal, until none has come for half a second.
RECORDER = f"""
import os, signal, sys
name, kinds = sys.argv[1], [signal.Signals[os.environ["KIND"]]]
signal.pthread_sigmask(signal.SIG_BLOCK, kinds)
open(name + ".started", "w").close()
count = 0
while signal.sigtimedwait(kinds, 0.5 if count else {PATIENCE / 2}):
    count += 1
with open(name + ".new", "w") as file:
    print(count, file=file)
os.rename(name + ".new", name + ".count")
"""

RECORD = f"'{sys.executable}' recorder.py"


class Relays(StudioTest):
    def setUp(self):
        super().setUp()
        write("recorder.py", RECORDER)
        os.mkdir("annex")

    def start_take(self, script, kind, recorders):
        ayu = self.start("Ayu", "gong", f"ulimit -c 0; {script}", env={**os.environ, "KIND": kind})
        for name in recorders:
            wait_for_file(f"{name}.started")
        return ayu

    def assert_heard_once(self, ayu, kind, recorders):
        """Sends the signal, and returns the session's exit code."""
        ayu.send_signal(signal.Signals[kind])
        code = ayu.wait(PATIENCE)
        self.assertEqual({name: int(read(f"{name}.count")) for name in recorders}, dict.fromkeys(recorders, 1))
        return code

    def test_a_recorder_under_two_sessions(self):
        for at in range(6):
            names = [f"take{at}"]
            ayu = self.start_take(f'"$PROGRAM" run recorder -- {RECORD} take{at}; echo done', "SIGTERM", names)
            self.assertEqual(self.assert_heard_once(ayu, "SIGTERM", names), -signal.SIGTERM)
        self.assertEqual(self.status(), "gong: free\nrecorder: free\n")

    def test_a_recorder_under_three_sessions_on_two_folders(self):
        write("inner", f'"$PROGRAM" run recorder -- sh -c "{RECORD} $KIND; echo done"; echo done')
        for kind, code in [("SIGTERM", -signal.SIGTERM), ("SIGUSR1", 138)]:
            ayu = self.start_take('"$PROGRAM" --dir annex run mic -- sh inner; echo done', kind, [kind])
            self.assertEqual(self.assert_heard_once(ayu, kind, [kind]), code)

    def test_a_recorder_whose_own_session_has_been_killed(self):
        write("inner", f"echo $PPID > pid; {RECORD} take; echo done")
        ayu = self.start_take('"$PROGRAM" run recorder -- sh inner; sleep 100', "SIGTERM", ["take"])
        os.kill(int(read("pid")), signal.SIGKILL)
        wait_until(lambda: "recorder: held by what" in self.status(), "the inner session to be killed")
        self.assertEqual(self.assert_heard_once(ayu, "SIGTERM", ["take"]), -signal.SIGTERM)
        self.assertEqual(self.status(), "gong: free\nrecorder: free\n")


unittest.main()
