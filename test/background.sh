#!/bin/sh
# A background job whose shell ends fares as it would without the program.
set -eu
. "$(dirname "$0")/helpers.sh"

PYTHONPATH="$(dirname "$0")" python3 -B - <<'PYTHON'
import os, shlex, time
from jobs import *

def start_inner_shell(terminal):
    terminal.expect("prompt> ")
    terminal.type("sh -i\n")
    terminal.expect("prompt> ")

def has_finished(): return os.path.exists("out") and open("out").read() == "finished\n"

# The first shell keeps the terminal open, and is all that's left in the end.
with shell("a read after the shell has ended") as terminal:
    start_inner_shell(terminal)
    job = [*PEAK, "-o", "report", "sh", "-c", "sleep 1.5; read a; echo finished > out"]
    terminal.type(shlex.join(job) + " &\n")
    time.sleep(0.5)
    terminal.type("exit\n")
    eventually(lambda: has_finished() or terminal.is_alone(), "the job's end")
    assert has_finished()
    eventually(terminal.is_alone, "no process is left")
    assert "exited with 0" in open("report").read()
PYTHON
