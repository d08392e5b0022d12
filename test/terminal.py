#!/usr/bin/env python3
"""Sessions that are typed into a real shell, on a terminal."""
import fcntl
import itertools
import os
import pty
import select
import signal
import sys
import time
import unittest

from studio import PROGRAM, TAKE, StudioTest, is_running, is_stopped, read, wait_for_file, wait_until, write

# Logs each line that's typed and each Ctrl-C, until it reads "stop".
KEYBOARD_LOGGER = """
import os, signal, threading
def log(text):
    with open("heard", "a") as file:
        print(text, file=file)
def log_interrupts():
    while signal.sigwait([signal.SIGINT]):
        log("interrupt")
signal.pthread_sigmask(signal.SIG_BLOCK, [signal.SIGINT])
threading.Thread(target=log_interrupts, daemon=True).start()
with open("pids.new", "w") as file:
    print(os.getpid(), os.getppid(), file=file)
os.rename("pids.new", "pids")
while (line := input()) != "stop":
    log(line)
"""

# Says on standard error when it gets SIGCONT or SIGTERM, and ends on SIGTERM.
SIGNAL_LOGGER = """
import os, signal
awaited = [signal.SIGCONT, signal.SIGTERM]
signal.pthread_sigmask(signal.SIG_BLOCK, awaited)
with open("pids.new", "w") as file:
    print(os.getpid(), os.getppid(), file=file)
os.rename("pids.new", "pids")
while signal.sigwait(awaited) == signal.SIGCONT:
    os.write(2, b"continued\\n")
os.write(2, b"terminated\\n")
"""

# Ways to run a recorder. timeout isn't stopped when its child wants the terminal.
WRAPPERS = [
    "",
    "timeout 100",
    """timeout 100 sh -c '"$@"; exit' sh""",  # The recorder is further down.
    """timeout 100 sh -c 'stty sane; exec "$@"' sh""",  # It begins by setting the terminal's modes.
    '"$GEAR" run mic --',
    '"$GEAR" run mic -- timeout 100 "$GEAR" run desk --',
]

OUTPUTS = ["", "> take.wav", "| cat"]

# Ways to start a session so that it's none of the shell's jobs.
DETACHED = [
    "({} &)",
    "(nohup {} > /dev/null &)",
    "sh -c '{} &'",
    "(sh -c '{}; exit' &)",
    "(timeout 100 {} &)",
    "(sh -c 'timeout 100 {}; exit' &)",  # The system would let these two stop themselves.
    '("$GEAR" run desk -- {} &)',
]

# Ways to start one that fg can bring back.
JOBS = [
    "{} &",
    "({}; exit) &",
    "({} &) | cat &",  # Its parent has gone, but the job hasn't.
    "timeout 100 {} &",
    '"$GEAR" run desk -- {} &',
]

# Ways to ask for the terminal: to read it, to set its modes, and under a wrapper that isn't stopped.
ASKS = ["head -n 1 /dev/tty", "stty sane < /dev/tty", "exec timeout 100 head -n 1 /dev/tty"]

STRANDED = ("gear: the command is stopped until it gets the terminal, and no shell can resume it; "
            "end this session (pid {}) to free the gear\n")


class Terminal(StudioTest):
    def setUp(self):
        super().setUp()
        write("recorder.py", KEYBOARD_LOGGER)
        write("heard")
        self.screen = b""
        self.shell, self.terminal = pty.fork()
        if self.shell == 0:
            os.environ.update(GEAR=PROGRAM, HISTFILE="/dev/null", TERM="dumb")
            os.execvp("bash", ["bash", "--norc", "-i", "-b"])
        self.addCleanup(os.waitpid, self.shell, 0)
        self.addCleanup(os.close, self.terminal)

    def type(self, keys):
        os.write(self.terminal, keys.encode())

    def shows(self, text):
        def is_shown():
            while select.select([self.terminal], [], [], 0)[0]:
                self.screen += os.read(self.terminal, 4096)
            return text.encode() in self.screen

        wait_until(is_shown, f"the screen to show {text!r}")

    def hears(self, lines):
        wait_until(lambda: read("heard").split() == lines, f"the recorder to hear {lines}")

    def hang_up(self):
        with open(os.devnull) as nothing:
            os.dup2(nothing.fileno(), self.terminal)  # This closes the terminal.
        os.waitid(os.P_PID, self.shell, os.WEXITED | os.WNOWAIT)

    def record(self, rest_of_line="", wrapper=""):
        """Starts a take, and returns the process IDs of the recorder and of its parent."""
        self.type(f'"$GEAR" run gong -- {wrapper} "$PYTHON" recorder.py {rest_of_line}\n')
        wait_for_file("pids")
        return [int(pid) for pid in read("pids").split()]

    def test_the_take_gets_the_keyboard_and_one_interrupt_for_each_ctrl_c(self):
        for rest_of_line in ["", "| cat"]:
            write("heard")
            self.record(f"{rest_of_line}; echo code$?")
            self.type("one\n")
            self.hears(["one"])
            self.type("\x03")
            self.hears(["one", "interrupt"])
            self.type("two\nstop\n")
            self.shows("code0")
            self.hears(["one", "interrupt", "two"])
            self.screen = b""
            os.remove("pids")

    def test_ctrl_z_suspends_the_session_with_its_gear_and_fg_resumes_it(self):
        recorder, gear = self.record()
        self.type("one\n")
        self.hears(["one"])
        self.type("\x1a")
        self.shows("Stopped")
        self.assertTrue(is_stopped(recorder) and is_stopped(gear))
        self.assertIn("gong: held", self.status())

        os.remove("studio/gong.lock")
        self.type("fg; echo code$?\n")
        self.shows("reclaimed it")
        self.type("two\nstop\n")
        self.shows("code0")
        self.hears(["one", "two"])

    def suspended_take(self):
        """Starts a take that logs to the file named log, presses Ctrl-Z, and returns gear's ID."""
        write("recorder.py", SIGNAL_LOGGER)
        recorder, gear = self.record("2>> log")
        wait_until(lambda: os.tcgetpgrp(self.terminal) == recorder, "the take to get the terminal")
        self.type("\x1a")
        self.shows("Stopped")
        return gear

    def test_a_loss_during_a_suspension_is_reported_before_the_recording_goes_on(self):
        gear = self.suspended_take()
        os.remove("studio/gong.lock")
        with open("studio/gong.lock", "w") as file:
            # A holder with no note makes the check slow, so a recorder that's woken early goes first.
            fcntl.lockf(file, fcntl.LOCK_EX)
            self.type("fg; echo code$?\n")
            wait_until(lambda: "continued" in read("log"), "the recorder to be continued")
            self.assertRegex(read("log"), r"^gear: \*\*\* LOST gong \*\*\* .*\ncontinued\n")
        os.kill(gear, signal.SIGTERM)
        self.shows("code76")

    def test_a_signal_that_is_sent_to_a_suspended_session_reaches_the_take(self):
        os.kill(self.suspended_take(), signal.SIGTERM)
        self.type("fg; echo code$?\n")
        self.shows("code0")
        self.assertEqual(read("log").count("terminated"), 1)
        self.assertEqual(self.status(), "gong: free\n")

    def test_a_take_that_stops_itself_gives_the_terminal_back_to_the_shell(self):
        recorder, _ = self.record()
        self.type("one\n")
        self.hears(["one"])
        os.kill(recorder, signal.SIGSTOP)
        self.shows("Stopped")
        self.type("fg; echo code$?\n")
        wait_until(lambda: not is_stopped(recorder), "the take to be continued")
        self.type("stop\n")
        self.shows("code0")

    def test_a_recorder_that_outlives_its_script_keeps_the_keyboard(self):
        write("script", '"$PYTHON" recorder.py < /dev/tty & until [ -e pids ]; do sleep 0.02; done')
        self.type('"$GEAR" run gong -- sh script; echo code$?\n')
        self.shows("the gear is kept")
        self.type("one\n")
        self.hears(["one"])
        self.type("stop\n")
        self.shows("code0")

    def test_ctrl_c_reaches_a_leftover_in_a_group_of_its_own(self):
        write("recorder", TAKE)
        write("script", "set -m; sh -c '. ./recorder' Ayu & until [ -e Ayu.started ]; do :; done")
        self.type('"$GEAR" run gong -- bash script; echo code$?\n')
        self.shows("the gear is kept")
        self.type("\x03")
        self.shows("code0")

    def test_a_background_take_that_wants_the_keyboard_waits_for_fg(self):
        _, gear = self.record("&")
        self.shows("Stopped")
        self.type("fg; echo code$?\n")
        wait_until(lambda: not is_stopped(gear), "gear to be continued")
        self.type("one\nstop\n")
        self.shows("code0")
        self.hears(["one"])

    def start_asking(self, launch, ask="cat /dev/tty"):
        """Types a line whose take asks for the terminal once the shell has it back. Returns gear's ID."""
        write("log")
        write("ask", f"echo $PPID > pid; {TAKE}; {ask}")
        self.screen = b""
        self.type(launch.format('"$GEAR" run gong -- sh ask 2>> log') + "\necho back$?\n")
        wait_for_file("ask.started")
        self.shows("back0")
        gear = int(read("pid"))
        self.addCleanup(lambda: is_running(gear) and os.kill(gear, signal.SIGKILL))
        os.remove("ask.started")
        return gear

    def assert_says_it_is_stranded(self, gear):
        """It has to say so promptly and once, keep its gear and watch its locks."""
        began = time.monotonic()
        wait_until(lambda: read("log"), "gear to say something")
        self.assertLess(time.monotonic() - began, 2)
        for count in [1, 2]:
            os.remove("studio/gong.lock")
            wait_until(lambda: read("log").count("reclaimed") == count, "the gong to be reclaimed")
        reclaimed = "gear: the lock file of gong was deleted; reclaimed it\n"
        self.assertEqual(read("log"), STRANDED.format(gear) + reclaimed * 2)
        self.assertIn("gong: held by", self.status())

    def assert_ends(self, gear):
        wait_until(lambda: not is_running(gear) and "held" not in self.status(), "the session to end")

    def leave_desk(self):
        """Ends a shell that's a take, which would otherwise reclaim its lock as the test's folder is removed."""
        self.type("exit\n")
        wait_until(lambda: self.gear("--dir", ".", "status").stdout == b"desk: free\n", "the shell to end")

    def test_a_detached_take_that_wants_the_keyboard_says_so_and_ends_at_sigterm(self):
        gear = self.start_asking("({} &)")
        self.assert_says_it_is_stranded(gear)
        os.kill(gear, signal.SIGTERM)
        self.assert_ends(gear)

    def test_so_it_does_however_it_was_detached_and_however_it_asks(self):
        for launch, ask in itertools.product(DETACHED, ASKS):
            print(f"trying {launch=} {ask=}")
            gear = self.start_asking(launch, ask)
            self.assert_says_it_is_stranded(gear)
            os.kill(gear, signal.SIGTERM)
            self.assert_ends(gear)

    def test_so_it_does_if_it_was_detached_from_a_shell_that_is_a_take_itself(self):
        self.type('"$GEAR" --dir . run desk -- bash --norc -i\n')
        gear = self.start_asking("({} &)")
        self.assert_says_it_is_stranded(gear)
        os.kill(gear, signal.SIGTERM)
        self.assert_ends(gear)
        self.leave_desk()

    def test_any_job_that_asks_is_suspended_without_a_word_until_fg(self):
        for shell in [":", "bash --norc -i -b", '"$GEAR" --dir . run desk -- bash --norc -i -b']:
            self.type(f"{shell}\n")
            for launch in JOBS:
                print(f"trying {shell=} {launch=}")
                gear = self.start_asking(launch, "read line < /dev/tty")
                wait_until(lambda: is_stopped(gear), "gear to be suspended")
                self.shows("Stopped")
                self.type("fg; echo code$?\nLadrang\n")
                self.shows("code0")
                self.assert_ends(gear)
                self.assertEqual(read("log"), "")
        self.leave_desk()

    def test_a_stranded_take_still_hears_any_signal_and_ends_with_its_terminal(self):
        gear = self.start_asking("({} &)", "trap ': > hit' USR1; read line < /dev/tty; cat /dev/tty 2>&-")
        self.assert_says_it_is_stranded(gear)
        os.kill(gear, signal.SIGUSR1)
        wait_for_file("hit")
        time.sleep(0.5)  # It asks again meanwhile.
        self.hang_up()
        self.assert_ends(gear)
        self.assertEqual(read("log").count("no shell"), 1)

    def test_a_recorder_under_timeout_gets_the_keyboard_though_its_output_is_a_file(self):
        self.record("> take.wav; echo code$?", "timeout 100")
        self.type("one\nstop\n")
        self.hears(["one"])
        self.shows("code0")

    def test_the_recorder_gets_the_terminal_whatever_wraps_it_and_wherever_its_output_goes(self):
        for wrapper, output, is_background in itertools.product(WRAPPERS, OUTPUTS, [False, True]):
            print(f"trying {wrapper=} {output=} {is_background=}")
            write("heard")
            self.screen = b""
            self.type(f'"$GEAR" run gong -- {wrapper} "$PYTHON" recorder.py {output}')
            if is_background:
                self.type(" &\n")
                self.shows("Stopped")
                self.type("fg")
            self.type("; echo code$?\n")
            wait_for_file("pids")
            self.type("one\nstop\n")
            self.hears(["one"])
            self.shows("code0")
            os.remove("pids")

    def test_a_recorder_under_timeout_that_is_paused_on_purpose_stays_paused(self):
        recorder, _ = self.record("> take.wav; echo code$?", "timeout 100")
        self.type("one\n")
        self.hears(["one"])
        os.kill(recorder, signal.SIGSTOP)
        wait_until(lambda: is_stopped(recorder), "the recorder to pause")
        for _ in range(2):  # The second report shows that a whole round has gone by.
            self.screen = b""
            os.remove("studio/gong.lock")
            self.shows("reclaimed it")
        self.assertTrue(is_stopped(recorder))
        os.kill(recorder, signal.SIGCONT)
        self.type("stop\n")
        self.shows("code0")

    def test_a_report_does_not_suspend_a_session_under_stty_tostop(self):
        self.type("stty tostop\n")
        recorder, _ = self.record("; echo code$?")
        self.type("one\n")
        self.hears(["one"])
        os.remove("studio/gong.lock")
        self.shows("reclaimed it")
        wait_until(lambda: os.tcgetpgrp(self.terminal) == recorder, "the take to get the terminal")
        self.type("two\nstop\n")
        self.shows("code0")
        self.hears(["one", "two"])

    def test_a_background_session_under_stty_tostop_keeps_watching_and_reports_after_fg(self):
        write("recorder", TAKE)
        self.type('stty tostop; "$GEAR" run gong -- sh -c ". ./recorder" Ayu &\n')
        wait_for_file("Ayu.started")
        for _ in range(3):
            os.remove("studio/gong.lock")
            wait_until(lambda: "gong: held by" in self.status(), "the gong to be reclaimed")
        self.type("fg; echo code$?\n")
        self.shows("reclaimed it")
        os.remove("Ayu.started")
        self.shows("code0")

    def test_a_take_under_nohup_outlasts_its_terminal(self):
        write("recorder", f"{TAKE}; touch finished")
        self.type('nohup "$GEAR" run gong -- sh -c ". ./recorder" Ayu\n')
        wait_for_file("Ayu.started")
        self.hang_up()

        os.remove("studio/gong.lock")
        wait_until(lambda: "reclaimed it" in read("nohup.out"), "the gong to be reclaimed")
        os.remove("Ayu.started")
        wait_for_file("finished")
        wait_until(lambda: self.status() == "gong: free\n", "the gong to be released")

    def test_a_take_under_nohup_outlasts_a_terminal_that_it_has_asked_a_question_on(self):
        write("recorder", f"read password < /dev/tty; {TAKE}; touch finished")
        self.type('nohup "$GEAR" run gong -- sh -c ". ./recorder" Ayu\nsecret\n')
        wait_for_file("Ayu.started")
        self.hang_up()
        os.remove("Ayu.started")
        wait_for_file("finished")

    def test_a_count_in_keeps_its_gear_at_ctrl_z_and_frees_it_at_ctrl_c(self):
        self.type('"$GEAR" run --count-in 2m gong -- touch recorded\n')
        self.shows("starting in 120s")
        self.type("\x1a")
        self.shows("Stopped")
        self.assertIn("gong: held", self.status())

        os.remove("studio/gong.lock")
        self.type("fg\n")
        self.shows("reclaimed it")
        self.type("\x03")
        wait_until(lambda: self.status() == "gong: free\n", "the gong to be released")
        self.type("echo code$?\n")
        self.shows("code130")
        self.assertFalse(os.path.exists("recorded"))

    def test_a_background_count_in_under_stty_tostop_is_stopped_until_it_can_be_announced(self):
        self.type('stty tostop; "$GEAR" run --count-in 100ms gong -- "$PYTHON" recorder.py &\n')
        self.shows("Stopped")
        self.assertFalse(os.path.exists("pids"))
        self.type("fg; echo code$?\n")
        self.shows("starting in 1s")
        self.type("one\nstop\n")
        self.hears(["one"])
        self.shows("code0")

    def test_a_script_gets_the_terminal_back_after_its_take(self):
        write("script", '"$GEAR" run gong -- touch recorded; read title; echo "title is $title"')
        self.type("sh script\n")
        wait_for_file("recorded")
        self.type("Ladrang\n")
        self.shows("title is Ladrang")


os.environ["PYTHON"] = sys.executable
unittest.main()
