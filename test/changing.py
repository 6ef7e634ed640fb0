#!/usr/bin/env python3
"""Changes a file while the built program, $PROGRAM, reads it, by name or as standard input."""
import os
import pathlib
import signal
import subprocess
import time

PROGRAM = os.environ["PROGRAM"]
TITLE = b"A line that the caller has read\n"
ROWS = b"station,week,value\n" + b"".join(b"S%07d,2026-W01,125\n" % n for n in range(500_000))


def overwrite(file):
    file.seek(-2, os.SEEK_END)
    file.write(b"6")


def grow(file):
    file.seek(0, os.SEEK_END)
    file.write(b"Ayr,2026-W01,1\n")


def shrink(file):
    file.truncate(len(ROWS) // 2)


def files():
    return {path.name: path.read_bytes() for path in pathlib.Path("db").iterdir()}


def start(arguments, mode, skipped):
    pathlib.Path("in.csv").write_bytes(skipped + ROWS)
    os.utime("in.csv", (0, 0))  # A write then shows, however coarse the disk's clock is.
    with open("in.csv", mode, buffering=0) as stdin:
        stdin.seek(len(skipped))
        command = [PROGRAM, "load", "db", *arguments]
        return subprocess.Popen(command, stdin=stdin, stderr=subprocess.PIPE, text=True)


def stop_partway(load):
    """Stops the load once it has read some of its rows. Returns False if that came too late."""
    def bytes_read():
        return int(pathlib.Path(f"/proc/{load.pid}/io").read_text().split()[1])

    while load.poll() is None and bytes_read() < len(ROWS) // 10:
        time.sleep(0.001)
    if load.returncode is not None:
        return False
    os.kill(load.pid, signal.SIGSTOP)
    os.waitid(os.P_PID, load.pid, os.WSTOPPED | os.WEXITED | os.WNOWAIT)
    return bytes_read() < len(ROWS)


def expect_failure(way, change):
    for _ in range(10):
        before = files()
        load = start(*way)
        is_partway = stop_partway(load)
        if is_partway:
            with open("in.csv", "r+b") as file:
                change(file)
        load.send_signal(signal.SIGCONT)
        _, told = load.communicate()
        if is_partway:
            assert load.returncode == 3, (way, change.__name__, load.returncode, told)
            assert told.endswith(": the file changed while it was being read\n"), told
            assert told.count("\n") == 1 and files() == before
            return
    raise AssertionError("the load was never stopped in time")


subprocess.run([PROGRAM, "init", "db"], check=True)
for way in [
    (["in.csv"], "rb", b""),
    (["/dev/stdin"], "rb", b""),
    (["--skip-bad"], "rb", b""),
    ([], "r+b", b""),
    ([], "rb", TITLE),
]:
    for change in [overwrite, grow, shrink]:
        expect_failure(way, change)
    load = start(*way)
    load.communicate()
    assert load.returncode == 0, way

# A named pipe's time changes as it's written, which mustn't count.
os.mkfifo("pipe")
for command in ['"$0" load db pipe', '"$0" load db < pipe']:
    load = subprocess.Popen(["sh", "-c", command, PROGRAM])
    with open("pipe", "wb") as pipe:
        pipe.write(ROWS)
    assert load.wait() == 0, command
