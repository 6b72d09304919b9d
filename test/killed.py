#!/usr/bin/env python3
"""Kills the older module's process while the built program, $PROGRAM, is using it."""
import os
import pathlib
import signal
import subprocess
import time

RULES = pathlib.Path(__file__).resolve().parent.parent / "examples" / "estonia.json"


def start():
    command = [os.environ["PROGRAM"], "invent", RULES, "--count", "60000"]
    return subprocess.Popen(command, stdout=subprocess.PIPE, stderr=subprocess.PIPE, text=True)


def last_descendant(pid):
    child = subprocess.run(["pgrep", "-nP", str(pid)], capture_output=True).stdout
    return last_descendant(int(child)) if child else pid


def is_python_at_work(pid):
    """Whether it's Python, and has used far more processor time than starting takes."""
    status = pathlib.Path(f"/proc/{pid}/stat").read_text().split()
    name, seconds = status[1], int(status[13]) / os.sysconf("SC_CLK_TCK")
    return "python" in name and seconds >= 0.2


def run_killed():
    tool = start()
    while not is_python_at_work(module := last_descendant(tool.pid)):
        assert tool.poll() is None, "the run ended before the module could be killed"
        time.sleep(0.01)

    os.kill(module, signal.SIGKILL)
    report, errors = tool.communicate()
    return report, errors, tool.returncode


for _ in range(30):
    report, errors, code = run_killed()
    if report == "":
        break

    # That kill fell between two calls, so it mustn't have changed anything.
    unharmed = start()
    assert (report, code) == (unharmed.communicate()[0], unharmed.returncode), errors

assert (report, code) == ("", 3), (code, errors)
assert errors.splitlines()[-1].startswith("seat-audit: the older module failed: "), errors
