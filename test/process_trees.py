#!/usr/bin/env python3
"""Which processes get a signal, however a take's processes are arranged and whatever its command does about it."""
import json
import os
import random
import signal
import sys
import unittest

from studio import FATAL, PATIENCE, StudioTest, is_running, is_stopped, read, wait_for_file, wait_until, write

# Starts a tree of processes, each of which logs its signals until its file is gone. As the command,
# it then takes one step for each signal that it gets.
TREE = f"""
import json, os, signal, sys, time
watched = [signal.Signals[name] for name in {FATAL}]
signal.pthread_sigmask(signal.SIG_BLOCK, watched)

def start(node):
    if pid := os.fork():
        return node["is_orphan"] and os.waitpid(pid, 0)
    if node["is_orphan"] and os.fork():
        os._exit(0)
    {{"parent's": lambda: None, "own": os.setpgrp, "daemon": os.setsid}}[node["group"]]()
    for child in node["children"]:
        start(child)
    name, heard = node["name"], []
    open(name + ".started", "w").close()
    while True:
        is_last = not os.path.exists(name + ".started")
        if info := signal.sigtimedwait(watched, 0 if is_last else 0.05):
            heard.append(signal.Signals(info.si_signo).name)
        elif is_last:
            break
    with open(name + ".new", "w") as file:
        json.dump(sorted(heard), file)
    os.rename(name + ".new", name + ".heard")
    os._exit(0)

def allow(kind):
    signal.signal(kind, signal.SIG_DFL)
    signal.pthread_sigmask(signal.SIG_UNBLOCK, [kind])

name, nodes, steps = json.load(open(sys.argv[1]))
for node in nodes:
    start(node)
for at, step in enumerate(steps):
    if step == "dies":
        for kind in watched:
            allow(kind)
    open(f"{{name}}.{{at}}.started", "w").close()
    if step == "dies":
        time.sleep(100)
    kind = signal.sigwait(watched)
    if step == "exits":
        os._exit(128 + kind)
    if step == "is killed by another":
        os.kill(os.getpid(), signal.SIGKILL)
    if step == "tidies up and dies":
        start({{"name": name + "-late", "group": "own", "is_orphan": False, "children": []}})
        while not os.path.exists(name + "-late.started"):
            time.sleep(0.01)
        allow(kind)
        os.kill(os.getpid(), kind)
while not steps and os.path.exists(sys.argv[1]):
    time.sleep(0.05)
"""

KILLED = ["dies", "tidies up and dies"]
ENDINGS = KILLED + ["exits", "is killed by another"]


def node(name, group, children=(), is_orphan=False):
    return {"name": name, "group": group, "children": list(children), "is_orphan": is_orphan}


def draw_nodes(chooser, prefix, depth):
    return [
        node(f"{prefix}-{at}", chooser.choice(["parent's", "parent's", "own", "own", "daemon"]),
             draw_nodes(chooser, f"{prefix}-{at}", depth - 1), chooser.random() < 0.2)
        for at in range(chooser.randint(1, 2) if depth else 0)
    ]


def flatten(nodes, group):
    """Yields each node with the name of its group's leader, which is None below a daemon."""
    for each in nodes:
        own = group and {"parent's": group, "own": each["name"], "daemon": None}[each["group"]]
        yield each, own
        yield from flatten(each["children"], own)


class ProcessTrees(StudioTest):
    def check(self, name, nodes, steps, signals):
        """Sends a signal for each of the command's steps, and compares what was heard with the rule."""
        callers = [node(f"{name}-near", "parent's"), node(f"{name}-far", "own", [node(f"{name}-deep", "own")])]
        write(f"{name}.caller", json.dumps([name, callers, []]))
        write(f"{name}.command", json.dumps([name, nodes, steps]))
        tree = f"'{sys.executable}' tree.py {name}"
        ayu = self.start(name, name, f"ulimit -c 0; exec {tree}.command", ["sh", "-c", f'{tree}.caller & exec "$@"', "sh"])

        parts = list(flatten(nodes, "command"))
        reached = {"command"} | {group for each, group in parts if each["is_orphan"] and group}
        expected = {each["name"]: [] for each, _ in flatten(callers, None)}
        for each, group in parts:
            is_owed = group and steps[-1] in KILLED
            expected[each["name"]] = sorted(signals) if group in reached else signals[-1:] if is_owed else []

        for process in expected:
            wait_for_file(f"{process}.started")
        for at, kind in enumerate(signals):
            wait_for_file(f"{name}.{at}.started")
            ayu.send_signal(signal.Signals[kind])
        ayu.says("the gear is kept")

        if steps[-1] == "tidies up and dies":
            expected[f"{name}-late"] = []
        for process in expected:
            os.remove(f"{process}.started")
        for process in expected:
            wait_for_file(f"{process}.heard")
        os.remove(f"{name}.caller")
        ayu.wait(PATIENCE)
        self.assertEqual({process: json.loads(read(f"{process}.heard")) for process in expected}, expected)

    def test_each_process_gets_exactly_the_signals_that_the_rule_gives_it(self):
        write("tree.py", TREE)
        chooser = random.Random(1)
        for at in range(len(FATAL) * len(ENDINGS)):
            name, last = f"take{at}", FATAL[at % len(FATAL)]
            survived = chooser.sample([kind for kind in FATAL if kind != last], chooser.randint(0, 1))
            steps = ["survives"] * len(survived) + [ENDINGS[at % len(ENDINGS)]]
            nodes = [node(f"{name}-recorder", "own"), *draw_nodes(chooser, name, 4)]
            with self.subTest(name, steps=steps, signals=survived + [last]):
                self.check(name, nodes, steps, survived + [last])

    def test_only_the_one_that_kills_the_command_is_sent_on_if_a_signal_comes_twice(self):
        write("tree.py", TREE)
        self.check("take", [node("recorder", "own")], ["survives", "dies"], ["SIGTERM", "SIGTERM"])

    def test_a_recorder_that_is_fifty_groups_down(self):
        write("tree.py", TREE)
        nodes = []
        for depth in range(50):
            nodes = [node(f"level{depth}", "own", nodes)]
        self.check("take", nodes, ["dies"], ["SIGTERM"])

    def test_a_stopped_recorder_is_ended_too_though_its_parent_waits_for_it(self):
        write("recorder", "echo $$ > pid; : > Ayu.started; exec sleep 100")
        write("wrapper", "trap : TERM; sh recorder")
        ayu = self.start("Ayu", "gong", "exec bash -c 'set -m; sh wrapper & wait'").started()
        recorder = int(read("pid"))
        self.addCleanup(lambda: is_running(recorder) and os.kill(recorder, signal.SIGKILL))
        os.kill(recorder, signal.SIGSTOP)
        wait_until(lambda: is_stopped(recorder), "the recorder to pause")
        ayu.terminate()
        self.assertEqual(ayu.wait(PATIENCE), -signal.SIGTERM)


unittest.main()
