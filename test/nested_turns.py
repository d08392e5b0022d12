#!/usr/bin/env python3
"""A session that a running take started cuts in, and no other does."""
import os
import signal
import subprocess
import sys
import unittest

from studio import TAKE, StudioTest, is_stopped, read, wait_for_file, wait_until, write

# Tries for the gong once it's told to, and leaves the exit code in a file.
INNER = """
until [ -e go ]; do [ -e inner ] || exit; sleep 0.02; done
"$PROGRAM" run --wait 0s gong -- true 2> inner.log
echo $? > code.new; mv code.new code
"""

CLOSING = f"'{sys.executable}' -c 'import subprocess; subprocess.Popen([\"setsid\", \"sh\", \"inner\"])'"


class NestedTurns(StudioTest):
    def setUp(self):
        super().setUp()
        write("inner", INNER)
        os.mkdir("annex")
        os.symlink("studio", "link")

        # Budi is next for the gong throughout, since he's waiting for Dewi, who asked later.
        ayu = self.start("Ayu", "gong").started()
        self.start("Budi", "gong recorder", "true")
        self.wait_for_listing("Budi")
        self.start("Dewi", "recorder").started()
        ayu.finish()

    def inner_code(self):
        write("go")
        wait_for_file("code")
        code = int(read("code"))
        os.remove("go")
        os.remove("code")
        return code

    def test_however_a_take_starts_a_session_it_cuts_in(self):
        for launch in [
            "sh inner",
            "timeout 20 sh inner",
            "setsid sh inner",
            'env -i PATH="$PATH" PROGRAM="$PROGRAM" GEAR_DIR="$PWD/link" bash -c "exec 47>&-; . ./inner"',
            CLOSING,
            '"$PROGRAM" --dir annex run desk -- sh inner',
        ]:
            with self.subTest(launch):
                citra = self.start("Citra", "drum", f"{launch} & {TAKE}").started()
                self.assertEqual((self.inner_code(), read("inner.log"), citra.finish()), (0, "", 0))

    def test_so_does_one_from_a_take_that_has_outlasted_its_gear(self):
        citra = self.start("Citra", "drum", f"sh inner & {TAKE}", ["nohup"], stdout=subprocess.DEVNULL).started()
        citra.kill()
        wait_until(lambda: "killed session" in self.status(), "Citra to be killed")
        self.assertEqual(self.inner_code(), 0)

    def test_one_that_is_waiting_still_cuts_in_after_its_take_has_ended(self):
        script = 'setsid "$PROGRAM" run --as Eka --wait 20s drum gong -- touch recorded & ' + TAKE
        citra = self.start("Citra", "drum", script).started()
        citra.says("drum is held by Citra")
        self.assertEqual(citra.finish(), 0)
        wait_for_file("recorded")

    def test_and_goes_on_doing_so_if_its_count_in_is_called_off(self):
        inner = 'setsid "$PROGRAM" run --as Eka --wait 20s --count-in 2s drum gong -- touch recorded'
        citra = self.start("Citra", "drum", f"{inner} & echo $! > pid; {TAKE}").started()
        citra.says("drum is held by Citra")
        self.assertEqual(citra.finish(), 0)
        citra.says("starting")

        eka = int(read("pid"))
        os.kill(eka, signal.SIGSTOP)
        wait_until(lambda: is_stopped(eka), "Eka to be stopped")
        os.remove("studio/drum.lock")
        self.gear("run", "drum", "--", "true")
        os.kill(eka, signal.SIGCONT)
        citra.says("The count-in is called off")
        wait_for_file("recorded")

    def test_a_take_on_another_folder_does_not_count(self):
        self.start("Citra", "--dir annex drum", f"sh inner & {TAKE}").started()
        self.assertEqual(self.inner_code(), 75)

    def test_a_take_that_has_ended_does_not_count(self):
        citra = self.start("Citra", "drum", f"setsid sh inner & {TAKE}").started()
        self.assertEqual((citra.finish(), self.inner_code()), (0, 75))

    def test_a_session_that_the_takes_caller_started_does_not_count(self):
        for launch in ["sh inner", "timeout 20 sh inner"]:
            with self.subTest(launch):
                citra = self.start("Citra", "drum", under=["sh", "-c", f'{launch} & exec "$@"', "sh"]).started()
                self.assertEqual((self.inner_code(), citra.finish()), (75, 0))


unittest.main()
