#!/usr/bin/env python3
"""One signal reaches a recorder once, however many sessions it's inside."""
import os
import random
import shutil
import signal
import sys
import time
import unittest

from studio import FATAL, PATIENCE, PROGRAM, StudioTest, is_running, read, wait_for_file, wait_until, write

# Counts one kind of signal, until none has come for half a second.
SIGNAL_COUNTER = f"""
import os, signal, sys
name, kinds = sys.argv[1], [signal.Signals[os.environ["KIND"]]]
signal.pthread_sigmask(signal.SIG_BLOCK, kinds)
open(name + ".started", "w").close()
count = 0
while signal.sigtimedwait(kinds, 0.5 if count else {PATIENCE / 2}):
    count += 1
    open(name + ".heard", "w").close()
with open(name + ".new", "w") as file:
    print(count, file=file)
os.rename(name + ".new", name + ".count")
"""

COUNT_SIGNALS = f"'{sys.executable}' recorder.py"

# Takes each of the steps that it's given, and then becomes a recorder. A parent that it leaves behind
# is like a script: any of the signals kills it, and it passes nothing on.
NEST = f"""
import os, signal, sys, time
signal.signal(signal.SIGINT, signal.SIG_DFL)
name, *steps = sys.argv[1:]

def record(name):
    os.execl(sys.executable, sys.executable, "recorder.py", name)

while steps:
    step = steps.pop(0)
    here = f"{{name}}-{{len(steps)}}"
    if step in ["script", "group", "orphan"]:
        if os.fork():
            time.sleep({PATIENCE / 2})
            os._exit(0)
        if step == "orphan" and os.fork():
            os._exit(0)
        if step != "script":
            os.setpgrp()
    elif step == "second-recorder":
        if not os.fork():
            os.setpgrp()
            record(here)
        while not os.path.exists(here + ".started"):
            time.sleep(0.01)
    elif step == "closing":
        os.closerange(3, 1024)
    else:
        program, folder = step.split(":")
        os.execl(program, program, "--dir", folder, "run", here, "--", sys.executable, "nest.py", name, *steps)
record(name)
"""


def draw_steps(chooser):
    steps = []
    for _ in range(chooser.randint(1, 3)):
        if start := chooser.choice([None, "script", "group", "orphan"]):
            steps += [start, *chooser.sample(["second-recorder", "closing"], chooser.randint(0, 2))]
        steps.append(f"{chooser.choice(['./gear', './renamed'])}:{chooser.choice(['studio', 'annex'])}")
    return steps + chooser.sample(["script", "group", "orphan"], chooser.randint(0, 2))


class NestedSignals(StudioTest):
    def setUp(self):
        super().setUp()
        write("recorder.py", SIGNAL_COUNTER)
        os.mkdir("annex")

    def start_take(self, script, kind, recorders):
        ayu = self.start("Ayu", "gong", f"ulimit -c 0; {script}", env={**os.environ, "KIND": kind})
        for name in recorders:
            wait_for_file(f"{name}.started")
        return ayu

    def assert_heard_once(self, ayu, kind, recorders):
        """Sends the signal, and returns the session's exit code."""
        ayu.send_signal(signal.Signals[kind])
        code = ayu.wait(PATIENCE)
        self.assertEqual({name: int(read(f"{name}.count")) for name in recorders}, dict.fromkeys(recorders, 1))
        return code

    def test_a_recorder_under_two_sessions(self):
        for at in range(6):
            names = [f"take{at}"]
            ayu = self.start_take(f'"$PROGRAM" run recorder -- {COUNT_SIGNALS} take{at}; echo done', "SIGTERM", names)
            self.assertEqual(self.assert_heard_once(ayu, "SIGTERM", names), -signal.SIGTERM)
        self.assertEqual(self.status(), "gong: free\nrecorder: free\n")

    def test_a_recorder_under_three_sessions_on_two_folders(self):
        write("inner", f'"$PROGRAM" run recorder -- sh -c "{COUNT_SIGNALS} $KIND; echo done"; echo done')
        for kind, code in [("SIGTERM", -signal.SIGTERM), ("SIGUSR1", 138)]:
            ayu = self.start_take('"$PROGRAM" --dir annex run mic -- sh inner; echo done', kind, [kind])
            self.assertEqual(self.assert_heard_once(ayu, kind, [kind]), code)

    def test_a_recorder_whose_own_session_has_been_killed(self):
        write("inner", f"echo $PPID > pid; {COUNT_SIGNALS} take; echo done")
        ayu = self.start_take('"$PROGRAM" run recorder -- sh inner; sleep 100', "SIGTERM", ["take"])
        os.kill(int(read("pid")), signal.SIGKILL)
        wait_until(lambda: "recorder: held by what" in self.status(), "the inner session to be killed")
        self.assertEqual(self.assert_heard_once(ayu, "SIGTERM", ["take"]), -signal.SIGTERM)
        self.assertEqual(self.status(), "gong: free\nrecorder: free\n")

    def test_every_recorder_hears_any_signal_once_however_the_sessions_are_nested(self):
        write("nest.py", NEST)
        os.symlink(PROGRAM, "gear")
        shutil.copy(PROGRAM, "renamed")
        chooser = random.Random(1)
        for at, kind in enumerate(FATAL * 3):
            name, steps = f"take{at}", draw_steps(chooser)
            names = [name] + [f"{name}-{left}" for left, step in enumerate(reversed(steps)) if step == "second-recorder"]
            with self.subTest(kind, steps=steps):
                ayu = self.start_take(f"exec '{sys.executable}' nest.py {name} {' '.join(steps)}", kind, names)
                self.assert_heard_once(ayu, kind, names)

    def test_so_it_does_a_signal_that_ends_nothing(self):
        for kind in ["SIGWINCH", "SIGCONT", "SIGTSTP"]:
            script = f'exec "$PROGRAM" run mic -- "$PROGRAM" run recorder -- {COUNT_SIGNALS} {kind}'
            self.assertEqual(self.assert_heard_once(self.start_take(script, kind, [kind]), kind, [kind]), 0)

    def test_an_inner_script_that_passes_the_signal_on_is_left_to_do_so(self):
        write("inner", f"set -m; trap 'sleep 0.2; kill $!' TERM; {COUNT_SIGNALS} take & wait; wait")
        ayu = self.start_take('"$PROGRAM" run recorder -- bash inner; echo done', "SIGTERM", ["take"])
        self.assert_heard_once(ayu, "SIGTERM", ["take"])

    def test_a_signal_does_not_go_past_an_inner_script_that_survives_it(self):
        write("inner", f"set -m; trap ': > trapped' TERM; {COUNT_SIGNALS} take & echo $! > pid; wait; wait")
        ayu = self.start_take('"$PROGRAM" run --as Ayu recorder -- bash inner; echo done', "SIGTERM", ["take"])
        ayu.terminate()
        wait_for_file("trapped")
        ayu.says("the gear is kept")
        time.sleep(0.5)
        self.assertEqual(self.status().count("held by Ayu"), 2)
        self.assertFalse(os.path.exists("take.heard"))
        os.kill(int(read("pid")), signal.SIGKILL)
        self.assertEqual((ayu.wait(PATIENCE), self.status()), (-signal.SIGTERM, "gong: free\nrecorder: free\n"))

    def test_an_inner_session_that_has_lost_all_of_its_gear(self):
        script = f"""trap 'sleep 0.2; trap - TERM; kill $$' TERM; "$PROGRAM" run mic -- {COUNT_SIGNALS} take & wait"""
        ayu = self.start_take(script, "SIGTERM", ["take"])
        os.symlink("nowhere", "link")
        os.rename("link", "studio/mic.lock")
        ayu.says("LOST mic")
        self.assert_heard_once(ayu, "SIGTERM", ["take"])

    def test_an_inner_session_that_is_killed_while_the_outer_script_tidies_up(self):
        # In a group of its own the inner session misses the signal. Otherwise it has passed it on.
        write("inner", f"echo $PPID > pid; {COUNT_SIGNALS} $1; echo done")
        for name, groups in [("missed", "set -m"), ("reached", "set +m")]:
            tidy = f"sleep 0.1; : > {name}.tidying; while [ -e {name}.tidying ]; do sleep 0.02; done; trap - TERM; kill $$"
            write("outer", f"""{groups}; trap '{tidy}' TERM; "$PROGRAM" run mic -- sh inner {name} & wait""")
            ayu = self.start_take("exec bash outer", "SIGTERM", [name])
            ayu.terminate()
            wait_for_file(f"{name}.tidying")
            if name == "reached":
                wait_for_file(f"{name}.heard")
            os.kill(int(read("pid")), signal.SIGKILL)
            wait_until(lambda: not is_running(int(read("pid"))), "the inner session to end")
            os.remove(f"{name}.tidying")
            self.assertEqual((ayu.wait(PATIENCE), read(f"{name}.count")), (-signal.SIGTERM, "1\n"))


unittest.main()
