#!/usr/bin/env python3
"""Passing signals along, and knowing when a take is over."""
import os
import signal
import sys
import unittest

from studio import PATIENCE, RUN_RECORDER, TAKE, StudioTest, is_stopped, read, wait_for_file, wait_until, write

# SIGUSR1 also kills the loop's `sleep`, whose code would otherwise be the take's if it ends just then.
HEARS_USR1 = f"trap 'touch heard' USR1; {TAKE}; exit 0"

# Each of these leaves gear with a child that isn't its command's, if the shell then execs gear. The
# last ones are orphaned during the take, in each kind of group, by a parent that ends or stays.
WAYS_TO_START_A_BYSTANDER = ["exec > >({})", "{} &", "set -m; {} &"] + [
    f"{group}(until [ -e $0.go ]; do sleep 0.02; done; ({{}} &); {afterward}) & sleep 0.1"
    for group in ["", "set -m; ", "set -m; true | "]  # The last group's leader has gone.
    for afterward in ["exit", "while [ -e $0.go ]; do sleep 0.02; done"]
]

# Starts two processes in a group of their own, which count their SIGTERMs until they're told to stop.
# One becomes a daemon while the script is tidying up.
HELPERS = """
import os, signal
signal.pthread_sigmask(signal.SIG_BLOCK, [signal.SIGTERM])
os.setpgrp()
name = "helper" if os.fork() else "daemon"
open(name + ".started", "w").close()
count, is_last = 0, False
while not is_last:
    is_last = not os.path.exists(name + ".started")
    if name == "daemon" and os.path.exists("tidying") and not os.path.exists("left"):
        os.setsid()
        open("left", "w").close()
    count += bool(signal.sigtimedwait([signal.SIGTERM], 0.02))
with open(name + ".new", "w") as file:
    print(count, file=file)
os.rename(name + ".new", name + ".count")
"""

ENDING_SIGNALS = [signal.SIGINT, signal.SIGTERM, signal.SIGHUP]


class Signals(StudioTest):
    def test_each_signal_reaches_the_take_once(self):
        names = ["INT", "TERM", "HUP", "QUIT", "USR1", "USR2", "ALRM", "WINCH"]
        traps = "".join(f"trap 'echo got >> {name}' {name}; " for name in names)
        ayu = self.start("Ayu", "gong", "ulimit -c 0; " + traps + TAKE).started()
        for name in names:
            os.killpg(ayu.pid, signal.Signals[f"SIG{name}"])  # As a terminal does.
            wait_for_file(name)
        self.assertIn("held by Ayu", self.status())
        self.assertEqual(ayu.finish(), 0)
        self.assertEqual([read(name) for name in names], ["got\n"] * len(names))

    def test_a_session_under_nohup_survives_a_hangup_while_it_waits_and_while_it_records(self):
        budi = self.start("Budi", "gong").started()
        ayu = self.start("Ayu", "gong", HEARS_USR1, under=["nohup"])
        ayu.says("gong is held by Budi")
        os.killpg(ayu.pid, signal.SIGHUP)
        budi.finish()

        ayu.started()
        os.killpg(ayu.pid, signal.SIGHUP)
        ayu.send_signal(signal.SIGUSR1)  # Once this is heard, a SIGHUP would have been too.
        wait_for_file("heard")
        os.remove("studio/gong.lock")
        ayu.says("reclaimed it")
        self.assertEqual(ayu.finish(), 0)

    def test_a_take_under_nohup_survives_a_hangup_whichever_way_it_comes(self):
        ways = {
            "gear": lambda session, _: os.killpg(session.pid, signal.SIGHUP),
            "group": lambda _, command: os.killpg(command, signal.SIGHUP),
            "crash": lambda session, _: (session.kill(), session.wait()),
        }
        for name, hang_up in ways.items():
            with self.subTest(name):
                script = f"echo $$ > pid; {TAKE}; touch $0.finished"
                session = self.start(name, name, script, under=["nohup"]).started()
                hang_up(session, int(read("pid")))
                self.assertIn(f"{name}: held", self.status())
                os.remove(f"{name}.started")
                wait_for_file(f"{name}.finished")

    def test_a_take_that_a_script_starts_in_the_background_under_nohup_survives_a_hangup(self):
        # The & makes it ignore SIGINT and SIGQUIT as well.
        under = ["sh", "-c", 'nohup "$@" > take.log & wait $!', "sh"]
        ayu = self.start("Ayu", "gong", "kill -HUP $$; echo still recording", under)
        self.assertEqual((ayu.wait(PATIENCE), read("take.log")), (0, "still recording\n"))

    def test_a_command_under_nohup_survives_a_hangup_and_keeps_its_gear(self):
        write("recorder", HEARS_USR1)
        ayu = self.start("Ayu", "gong", f"exec nohup {RUN_RECORDER}").started()
        os.killpg(ayu.pid, signal.SIGHUP)
        ayu.send_signal(signal.SIGUSR1)
        wait_for_file("heard")
        self.assertIn("held by Ayu", self.status())
        self.assertEqual(ayu.finish(), 0)

    def paused_take(self, name):
        # This take doesn't fork, since a shell that's paused inside vfork doesn't show as stopped.
        script = "ulimit -c 0; echo $$ > pid; : > $0.started; exec sleep 100"
        session = self.start(name, "gong", script).started()
        session.send_signal(signal.SIGTSTP)
        wait_until(lambda: is_stopped(int(read("pid"))), "the take to pause")
        return session

    def test_a_paused_take_is_still_watched_and_can_be_ended(self):
        for kind in ENDING_SIGNALS + [signal.SIGQUIT]:
            session = self.paused_take(kind.name)
            os.remove("studio/gong.lock")
            session.says("reclaimed it")
            session.send_signal(kind)
            self.assertEqual(session.wait(PATIENCE), 131 if kind == signal.SIGQUIT else -kind)

    def test_a_paused_take_can_be_continued(self):
        self.paused_take("Ayu").send_signal(signal.SIGCONT)
        wait_until(lambda: not is_stopped(int(read("pid"))), "the take to go on")

    def test_gear_ends_by_the_signal_that_ended_the_take(self):
        for kind in ENDING_SIGNALS:
            session = self.start(kind.name, "gong", ": > $0.started; exec sleep 100").started()
            session.send_signal(kind)
            self.assertEqual(session.wait(PATIENCE), -kind)
            self.assertEqual(self.status(), "gong: free\n")

    def test_a_take_that_is_killed_gives_the_code_that_a_shell_would(self):
        self.assertEqual(self.start("Ayu", "gong", "kill -KILL $$").wait(PATIENCE), 137)

    def test_the_gear_is_kept_while_a_killed_scripts_recorder_finishes_its_file(self):
        write("recorder", f"trap 'touch stopping' TERM; {TAKE}")
        ayu = self.start("Ayu", "gong", f"{RUN_RECORDER}; echo converting").started()
        ayu.terminate()
        wait_for_file("stopping")
        ayu.says("the gear is kept")
        self.assertIn("held by Ayu", self.status())
        os.remove("studio/gong.lock")
        ayu.says("reclaimed it")
        self.assertEqual(ayu.finish(), -signal.SIGTERM)
        self.assertEqual(ayu.log().count("the gear is kept"), 1)

    def test_one_sigterm_ends_a_recorder_that_a_script_runs_under_timeout(self):
        write("recorder", TAKE)
        ayu = self.start("Ayu", "gong", f"timeout 100 {RUN_RECORDER}; echo normalising").started()
        ayu.terminate()
        self.assertEqual((ayu.wait(PATIENCE), self.status()), (-signal.SIGTERM, "gong: free\n"))

    def test_a_signal_that_kills_a_script_reaches_each_of_its_groups_once_and_no_daemon(self):
        write("recorder", f"trap 'echo got >> $0.heard' TERM; : > $0.heard; {TAKE}; : > $0.finished")
        write("script", "sh -c '. ./recorder' near & setsid sh -c '. ./recorder' daemon &\n"
                        "set -m; sh -c '. ./recorder' far & wait")
        names = ["near", "far", "daemon"]
        ayu = self.start("Ayu", "gong", "exec bash script")
        for name in names:
            wait_for_file(f"{name}.started")
        ayu.terminate()
        ayu.says("the gear is kept")
        for name in names:
            os.remove(f"{name}.started")
            wait_for_file(f"{name}.finished")
        self.assertEqual(ayu.wait(PATIENCE), -signal.SIGTERM)
        self.assertEqual([read(f"{name}.heard") for name in names], ["got\n", "got\n", ""])

    def test_nor_does_it_reach_a_process_that_becomes_a_daemon_while_the_script_tidies_up(self):
        write("helpers.py", HELPERS)
        tidy = ": > tidying; while [ -e tidying ] && [ ! -e left ]; do sleep 0.02; done; trap - TERM; kill $$"
        ayu = self.start("Ayu", "gong", f"trap '{tidy}' TERM; '{sys.executable}' helpers.py & wait")
        names = ["helper", "daemon"]
        for name in names:
            wait_for_file(f"{name}.started")
        ayu.terminate()
        ayu.says("the gear is kept")
        for name in names:
            os.remove(f"{name}.started")
            wait_for_file(f"{name}.count")
        self.assertEqual(ayu.wait(PATIENCE), -signal.SIGTERM)
        self.assertEqual([read(f"{name}.count") for name in names], ["1\n", "0\n"])

    def test_a_leftover_in_a_group_of_its_own_keeps_the_gear_and_gets_signals(self):
        write("recorder", TAKE)
        ayu = self.start("Ayu", "gong", f"timeout 100 {RUN_RECORDER} &").started()
        ayu.says("the gear is kept")
        self.assertIn("held by Ayu", self.status())
        ayu.terminate()
        self.assertEqual(ayu.wait(PATIENCE), 0)

    def test_a_leftover_that_is_stopped_is_continued_so_that_the_gear_comes_free(self):
        write("recorder", f"{TAKE}; kill -STOP $$; touch finished")
        ayu = self.start("Ayu", "gong", f"{RUN_RECORDER} &").started()
        ayu.says("the gear is kept")
        self.assertEqual(ayu.finish(), 0)
        self.assertTrue(os.path.exists("finished"))
        self.assertEqual(self.status(), "gong: free\n")

    def test_a_daemon_that_the_command_starts_keeps_nothing(self):
        write("recorder", TAKE)
        ayu = self.start("Ayu", "gong", f"setsid {RUN_RECORDER} &").started()
        self.assertEqual(ayu.wait(PATIENCE), 0)
        self.assertEqual(self.status(), "gong: free\n")

    def test_a_session_whose_messages_go_to_a_process_substitution_ends_with_its_command(self):
        under = ["bash", "-c", 'exec "$@" 2> >(tee take.log)', "bash"]
        ayu = self.start("Ayu", "gong", under=under).started()
        self.assertEqual(ayu.finish(), 0)
        self.assertEqual(self.status(), "gong: free\n")

    def test_the_gear_is_not_kept_for_an_orphan_of_the_callers_timeout(self):
        self.assert_an_orphan_keeps_nothing("while [ -e orphaned ]; do sleep 0.02; done")

    def test_the_gear_is_not_kept_for_an_orphan_of_the_callers_timeout_once_that_has_ended(self):
        self.assert_an_orphan_keeps_nothing("exit", lambda: not os.path.exists(f"/proc/{int(read('pid'))}"))

    def assert_an_orphan_keeps_nothing(self, last_line, is_ready=lambda: True):
        write("recorder", TAKE)
        write("other", "until [ -e Ayu.started ]; do sleep 0.02; done\n"
                       f"({RUN_RECORDER} &); touch orphaned; {last_line}")
        under = ["sh", "-c", "timeout 100 sh -c '. ./other' orphan & echo $! > pid; exec \"$@\"", "sh"]
        ayu = self.start("Ayu", "gong", under=under)
        wait_for_file("orphaned")
        wait_for_file("orphan.started")
        wait_until(is_ready, "the caller's timeout")
        self.assertEqual((ayu.finish(), ayu.log(), self.status()), (0, "", "gong: free\n"))

    def test_only_what_the_command_started_keeps_the_gear_or_gets_its_signals(self):
        write("recorder", f"trap 'echo got >> $0.heard' USR1; {TAKE}; exit 0")
        for at, way in enumerate(WAYS_TO_START_A_BYSTANDER):
            with self.subTest(way):
                name, bystander = f"Ayu{at}", f"bystander{at}"
                script = way.format(RUN_RECORDER) + '\nexec "$@"'
                ayu = self.start(name, f"gong{at}", f"{RUN_RECORDER} &", ["bash", "-c", script, bystander])
                ayu.started().says("the gear is kept")
                write(f"{bystander}.go")
                wait_for_file(f"{bystander}.started")

                ayu.send_signal(signal.SIGUSR1)
                wait_for_file(f"{name}.heard")
                self.assertIn(f"gong{at}: held", self.status())
                self.assertEqual(ayu.finish(), 0)
                self.assertEqual(read(f"{name}.heard"), "got\n")
                self.assertFalse(os.path.exists(f"{bystander}.heard"))


unittest.main()
