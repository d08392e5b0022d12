#!/usr/bin/env python3
"""A recorder keeps the gear of every session that it's inside, whichever of them are killed."""
import os
import random
import signal
import subprocess
import unittest

from studio import StudioTest, ageless, is_running, left_by, read, wait_until, where, write

# Ways for a take to start the next session.
LAUNCHES = ["exec {}", "{}; exit", "timeout 100 nohup {}", 'env -i PATH="$PATH" PROGRAM="$PROGRAM" {}']


class NestedCrashes(StudioTest):
    def start_nest(self, name, levels):
        """Starts a session for each (launch, folder), and returns the outermost, their pids and the recorder's."""
        for at, (launch, folder) in enumerate(levels):
            os.makedirs(folder, exist_ok=True)
            session = f'"$PROGRAM" --dir {folder} run --as {name} {name}-{at} -- bash {name}.{at + 1}'
            write(f"{name}.{at}", f"echo $PPID >> {name}.pids; {launch.format(session)}")
        write(f"{name}.{len(levels)}", f"echo $PPID $$ >> {name}.pids; : > {name}.started; exec sleep 100")

        # Under nohup, the end of one session ends nothing else.
        ayu = self.start(name, name, f"exec bash {name}.0", ["nohup"], stdout=subprocess.DEVNULL).started()
        _, *sessions, recorder = map(int, read(f"{name}.pids").split())
        self.addCleanup(lambda: is_running(recorder) and self.kill(recorder))
        return ayu, sessions, recorder

    def kill(self, pid):
        os.kill(pid, signal.SIGKILL)
        wait_until(lambda: not is_running(pid), f"{pid} to end")

    def holder(self, folder, piece):
        lines = ageless(self.gear("--dir", folder, "status", text=True).stdout).splitlines()
        return dict(line.split(": ") for line in lines)[piece]

    def test_each_piece_is_held_by_its_session_or_by_just_what_that_left_until_the_recorder_ends(self):
        chooser = random.Random(1)
        for case in range(12):
            name, depth = f"take{case}", chooser.randint(2, 5)
            levels = [(chooser.choice(LAUNCHES), chooser.choice(["studio", "annex"])) for _ in range(depth)]
            order, reclaimed = chooser.sample(range(depth), depth), chooser.randrange(depth)
            with self.subTest(levels=levels, order=order):
                ayu, sessions, recorder = self.start_nest(name, levels)
                os.remove(f"{levels[reclaimed][1]}/{name}-{reclaimed}.lock")
                ayu.says("reclaimed it")
                chain = [recorder]
                while chain[0] != ayu.pid:
                    chain.insert(0, int(read(f"/proc/{chain[0]}/stat").rpartition(")")[2].split()[1]))

                def holders():
                    return [self.holder(folder, f"{name}-{at}") for at, (_, folder) in enumerate(levels)]

                for victim in order:
                    self.kill(sessions[victim])
                    self.assertEqual(holders(), [
                        f"held by {name} {where(pid)} for AGE" if is_running(pid)
                        else left_by(ayu, *filter(is_running, chain[chain.index(pid):]))
                        for pid in sessions
                    ])
                self.kill(recorder)
                wait_until(lambda: holders() == ["free"] * depth, "the gear to be free")

    def test_sessions_that_are_fifty_deep(self):
        ayu, sessions, recorder = self.start_nest("take", [("exec {}", "studio")] * 50)
        for pid in sessions:
            self.kill(pid)

        # There are only descriptors to show the recorder's pid for the nearest 38.
        self.assertEqual([self.holder("studio", f"take-{at}") for at in range(50)],
                         [left_by(ayu)] * 12 + [left_by(ayu, recorder)] * 38)
        self.kill(recorder)
        wait_until(lambda: "held" not in self.status(), "the gear to be free")

    def test_the_callers_other_descriptors_are_kept_or_closed_as_under_one_session(self):
        _, _, recorder = self.start_nest("take", [("exec {} 45> low 48> high", "studio")])
        files = {number: os.readlink(f"/proc/{recorder}/fd/{number}") for number in [46, 47, 48]}
        self.assertEqual([os.path.basename(file).split(":")[0] for file in files.values()], ["socket", "socket", "high"])
        self.assertFalse(os.path.lexists(f"/proc/{recorder}/fd/45"))


unittest.main()
