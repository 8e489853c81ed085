#!/usr/bin/env python3
# Stops the built program, $PROGRAM, with real signals, and looks at what it leaves.
import contextlib
import os
import signal
import subprocess
import tempfile
import time
from pathlib import Path

PROGRAM = os.environ["PROGRAM"]
STOPS = [signal.SIGINT, signal.SIGTERM, signal.SIGHUP]
LONG_FILM = "7 --rush 0123012301 --hurry 5"

# A stop takes about a second at most. The rest is for a machine that's running the other scripts.
SECONDS_TO_STOP = 3


# The program ignores just the signals in `ignored`, whichever this script was started with.
@contextlib.contextmanager
def started(args, folder, ignored=()):
    def set_signals():
        for stop in STOPS:
            signal.signal(stop, signal.SIG_IGN if stop in ignored else signal.SIG_DFL)

    pipes = {"stdout": subprocess.PIPE, "stderr": subprocess.PIPE}
    command = [PROGRAM, *args.split()]
    with subprocess.Popen(command, cwd=folder, preexec_fn=set_signals, **pipes) as run:
        try:
            yield run
        finally:
            run.kill()


@contextlib.contextmanager
def folder_with(files):
    with tempfile.TemporaryDirectory(dir=".") as name:
        for file, data in files.items():
            Path(name, file).write_bytes(data)
        yield Path(name)


def contents(folder):
    return {file.name: file.read_bytes() for file in folder.iterdir()}


# A save has begun once there's a hidden file in its folder.
def wait_for_save(run, folder):
    while not any(name.startswith(".") for name in os.listdir(folder)):
        assert run.poll() is None, f"{run.args}: it ended before its save was seen"
        time.sleep(0.001)


def expect_quiet_stop(run, stop):
    run.send_signal(stop)
    code = run.wait(SECONDS_TO_STOP)
    said = run.stderr.read()
    assert (code, said) == (-stop, b""), f"{run.args}: {stop.name} gave {code} and {said}"


def check_interrupted_film():
    before = {"f.ppm": b"the old film"}
    with folder_with(before) as folder, started(f"{LONG_FILM} --out f.ppm", folder) as run:
        wait_for_save(run, folder)
        time.sleep(0.2)
        expect_quiet_stop(run, signal.SIGINT)
        assert contents(folder) == before, f"it left {os.listdir(folder)}"


check_interrupted_film()
