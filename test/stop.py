#!/usr/bin/env python3
# Stops the built program, $PROGRAM, with real signals, and looks at what it leaves.
import contextlib
import itertools
import os
import signal
import subprocess
import tempfile
import time
from pathlib import Path

PROGRAM = os.environ["PROGRAM"]
STOPS = [signal.SIGINT, signal.SIGTERM, signal.SIGHUP]
LONG_FILM = "7 --rush 0123012301 --hurry 5"
SHORT_FILM = "7 --rush 0123"

# A stop takes about a second at most. The rest is for a machine that's running the other scripts.
SECONDS_TO_STOP = 3


# The program ignores just the signals in `ignored`, whichever this script was started with.
@contextlib.contextmanager
def started(args, folder, ignored=()):
    def set_signals():
        for stop in STOPS:
            signal.signal(stop, signal.SIG_IGN if stop in ignored else signal.SIG_DFL)

    pipes = {"stdout": subprocess.PIPE, "stderr": subprocess.PIPE}
    command = [PROGRAM, *args.split()]
    with subprocess.Popen(command, cwd=folder, preexec_fn=set_signals, **pipes) as run:
        try:
            yield run
        finally:
            run.kill()


@contextlib.contextmanager
def folder_with(files):
    with tempfile.TemporaryDirectory(dir=".") as name:
        for file, data in files.items():
            Path(name, file).write_bytes(data)
        yield Path(name)


def contents(folder):
    return {file.name: file.read_bytes() for file in folder.iterdir()}


def is_saving(folder):
    return any(name.startswith(".") for name in os.listdir(folder))


# Pauses the program in its save, so that a signal can't come too late. False if it finished first.
def pause_in_save(run, folder):
    while run.poll() is None and not is_saving(folder):
        time.sleep(0.001)

    run.send_signal(signal.SIGSTOP)
    if run.returncode is None:
        os.waitid(os.P_PID, run.pid, os.WSTOPPED | os.WEXITED | os.WNOWAIT)

    return is_saving(folder)


def send_and_resume(run, stop):
    run.send_signal(stop)
    run.send_signal(signal.SIGCONT)


def expect_quiet_stop(run, stop):
    send_and_resume(run, stop)
    code = run.wait(SECONDS_TO_STOP)
    said = run.stderr.read()
    assert (code, said) == (-stop, b""), f"{run.args}: {stop.name} gave {code} and {said}"


# `whole` is the finished file, if the save is so short that it may finish first. The signal
# comes as soon as the save is seen to begin, but no sooner than `delay` seconds into the run.
def check_stopped_save(args, stop, before, through_link, whole=None, delay=0, tries=20):
    with folder_with(before) as folder, folder_with({}) as elsewhere:
        (elsewhere / "out").symlink_to(folder.resolve() / "out")
        with started(f"{args} --out out", elsewhere if through_link else folder) as run:
            time.sleep(delay)
            if not pause_in_save(run, folder):
                assert tries > 1, f"{args}: it was never seen saving"
                return check_stopped_save(args, stop, before, through_link, whole, delay, tries - 1)

            expect_quiet_stop(run, stop)

        assert contents(folder) in [before, {"out": whole}], f"{args} left {os.listdir(folder)}"
        assert os.listdir(elsewhere) == ["out"]


# As under nohup, or after a script's `&`.
def check_ignored(stop, args, whole):
    with folder_with({}) as folder, started(f"{args} --out out", folder, [stop]) as run:
        assert pause_in_save(run, folder)
        send_and_resume(run, stop)
        assert (run.wait(), run.stderr.read()) == (0, b""), f"an ignored {stop.name} stopped it"
        assert contents(folder) == {"out": whole}


# Nobody reads standard output or the pipe `stalled`, and nobody opens the pipe `unopened`.
def check_waits_on_pipes(stop):
    outs = ["", "--out /dev/stdout", "--out link", "--out stalled", "--out unopened"]
    commands = [f"{args} {out}" for args in ["7", SHORT_FILM] for out in outs]
    commands.append(f"{SHORT_FILM} --cues --out unopened")
    with folder_with({}) as folder, contextlib.ExitStack() as stack:
        (folder / "link").symlink_to("/dev/stdout")
        os.mkfifo(folder / "unopened")
        os.mkfifo(folder / "stalled")
        stack.callback(os.close, os.open(folder / "stalled", os.O_RDONLY | os.O_NONBLOCK))
        runs = [stack.enter_context(started(command, folder)) for command in commands]
        time.sleep(3)  # By now, each has painted enough to be waiting.
        for run in runs:
            expect_quiet_stop(run, stop)


sheet = subprocess.check_output([PROGRAM, "7"])
short_film = subprocess.check_output([PROGRAM, *SHORT_FILM.split()])
for stop in STOPS:
    check_ignored(stop, SHORT_FILM, short_film)
    check_waits_on_pipes(stop)

for stop, before, through_link in itertools.product(STOPS, [{}, {"out": b"old"}], [False, True]):
    check_stopped_save("7", stop, before, through_link, sheet)
    check_stopped_save(LONG_FILM, stop, before, through_link)

# Ctrl-C when a film is partway through.
check_stopped_save(LONG_FILM, signal.SIGINT, {"out": b"old"}, through_link=False, delay=0.3, tries=1)
