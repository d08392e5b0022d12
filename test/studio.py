"""What the scripts share. They run the built program, $PROGRAM, with real locks and processes."""
import contextlib
import fcntl
import os
import re
import signal
import socket
import subprocess
import tempfile
import time
import unittest

PROGRAM = os.environ["PROGRAM"]
PATIENCE = 30  # Seconds. Only a test that fails waits this long.

# A take that lasts until the test calls `finish`, or until the test's folder is gone.
TAKE = 'touch "$0.started"; while [ -e "$0.started" ]; do sleep 0.02; done'

# Runs the file named recorder in a process of its own.
RUN_RECORDER = "sh -c '. ./recorder' $0"

# The signals that gear passes on, and that end a process unless it handles them.
FATAL = ["SIGINT", "SIGTERM", "SIGHUP", "SIGQUIT", "SIGUSR1", "SIGUSR2", "SIGALRM"]

# What `once` returns for a session that starts without a word.
RECORDS = (0, "recording\n", "")


def read(path):
    with open(path) as file:
        return file.read()


def write(path, text=""):
    with open(path, "w") as file:
        file.write(text)


def fill(pipe):
    """Fills an empty pipe with blank lines, so that the next write to it stalls."""
    os.write(pipe, b"\n" * fcntl.fcntl(pipe, fcntl.F_GETPIPE_SZ))


def wait_until(condition, what, interval=0.01):
    deadline = time.monotonic() + PATIENCE
    while not condition():
        assert time.monotonic() < deadline, f"gave up waiting for {what}"
        time.sleep(interval)


def wait_for_file(path):
    wait_until(lambda: os.path.exists(path), path)


def is_stopped(pid):
    return read(f"/proc/{pid}/stat").rpartition(")")[2].split()[0] == "T"


def is_running(pid):
    """Whether a process has yet to end. Its other threads can outlast a zombie, with its files."""
    try:
        status = read(f"/proc/{pid}/status")
    except (FileNotFoundError, ProcessLookupError):
        return False
    return "State:\tZ" not in status or "Threads:\t1\n" not in status


def where(*pids):
    listed = f"pid {', '.join(map(str, sorted(pids)))} " if pids else ""
    return f"({listed}on {socket.gethostname()})"


def held_by(session):
    return f"held by {session.name} {where(session.pid)} for AGE"


def left_by(session, *pids):
    return f"held by what {session.name}'s killed session left running {where(*pids)} for AGE"


def gives_up(piece, messages):
    """What `once` returns for a session that prints these messages, and then gives up."""
    return 75, "", f"{messages}gear: gave up waiting for {piece}, and didn't run the command\n"


def ageless(text):
    return re.sub(r" for (\d+m)?\d+s\b", " for AGE", text)


class Session(subprocess.Popen):
    """A `gear run` in the background, with no terminal. Its script gets its name as $0."""

    def __init__(self, name, gear, script=TAKE, under=(), **options):
        self.name = name
        with open(f"{name}.log", "w") as log:
            super().__init__(
                [*under, PROGRAM, "run", "--as", name, *gear.split(), "--", "sh", "-c", script, name],
                **{"stdin": subprocess.DEVNULL, "stderr": log, "start_new_session": True, **options},
            )

    def log(self):
        return read(f"{self.name}.log")

    def says(self, text):
        wait_until(lambda: text in self.log(), f"{self.name} to say {text!r}")

    def started(self):
        wait_for_file(f"{self.name}.started")
        return self

    def pause(self):
        """Stops gear itself, and not its command."""
        self.send_signal(signal.SIGSTOP)
        os.waitpid(self.pid, os.WUNTRACED)

    @contextlib.contextmanager
    def paused(self):
        self.pause()
        yield
        self.send_signal(signal.SIGCONT)

    @contextlib.contextmanager
    def losing(self, piece):
        """Deletes a piece's lock file, and keeps gear stopped so that another session wins the race for it."""
        with self.paused():
            os.remove(f"studio/{piece}.lock")
            yield

    def finish(self):
        os.remove(f"{self.name}.started")
        return self.wait(PATIENCE)


class StudioTest(unittest.TestCase):
    """Gives each test a folder of its own, with the shared folder in it as studio/."""

    def setUp(self):
        # Children would inherit these as ignored if the tests were started in the background.
        for kind in (signal.SIGINT, signal.SIGQUIT, signal.SIGHUP):
            signal.signal(kind, signal.SIG_DFL)
        folder = tempfile.TemporaryDirectory(dir=os.getcwd())
        self.addCleanup(folder.cleanup)
        self.addCleanup(os.chdir, os.getcwd())
        os.chdir(folder.name)
        os.mkdir("studio")
        os.environ["GEAR_DIR"] = "studio"

    def start(self, *arguments, **options):
        session = Session(*arguments, **options)
        self.addCleanup(session.wait)
        self.addCleanup(session.kill)
        return session

    def start_stalled(self, *arguments):
        """Starts a session whose standard error is a full pipe, and returns it and that pipe."""
        reader, writer = os.pipe()
        fill(writer)
        session = self.start(*arguments, stderr=writer)
        os.close(writer)
        return session, self.enterContext(open(reader))

    def gear(self, *arguments, **options):
        return subprocess.run([PROGRAM, *arguments], capture_output=True, timeout=PATIENCE, **options)

    def status(self):
        return self.gear("status", check=True, text=True).stdout

    def wait_for_listing(self, name):
        wait_until(lambda: f"waiting: {name} " in self.status(), f"{name} to be listed")

    def once(self, gear):
        """Tries for some gear just once, and returns the exit code, the output and the messages."""
        result = self.gear("run", "--wait", "0s", *gear.split(), "--", "echo", "recording", text=True)
        return result.returncode, result.stdout, ageless(result.stderr)
