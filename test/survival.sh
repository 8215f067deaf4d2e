#!/bin/sh
# Wherever the program and its command are among the groups and sessions, and whenever the program is
# killed, the command gets no SIGHUP, finishes its work, and leaves no process behind.
set -eu
. "$(dirname "$0")/helpers.sh"

python_with_jobs - <<'PYTHON'
import itertools, os, signal, subprocess, sys, time
from jobs import *

# Each prints the program's pid first.
announced = ["sh", "-c", 'echo $$; exec "$@"', "-"]
as_job = {"preexec_fn": os.setpgrp}
callers = {
    "in its caller's group": (announced, {}),
    "leading a job": (announced, as_job),
    "leading a session": (announced, {"start_new_session": True}),
    "in a script that then ends": (["sh", "-c", '"$@"; true', "-", *announced], as_job),
    "in a script that ends later": (["sh", "-c", '"$@"; sleep 0.05', "-", *announced], as_job),
}

moves = {
    "stays": "",
    "has its own group": "os.setpgrp()",
    "has its own session": "os.setsid()",
    "is an orphan with its own group": """
reader, writer = os.pipe()
if os.fork():
    os.close(writer)
    os.read(reader, 1)
    os._exit(0)
if os.fork(): os._exit(0)
os.setpgrp()
""",
    "keeps a child stopped": """
import atexit
child = os.fork()
if child == 0: os.kill(os.getpid(), signal.SIGSTOP)
os.waitpid(child, os.WUNTRACED)
atexit.register(os.kill, child, signal.SIGKILL)
atexit.register(lambda: os.waitpid(child, os.WCONTINUED | os.WNOHANG)[0] and print("child resumed"))
""",
}

def start(caller, work, env):
    before, options = callers[caller]
    command = [*before, *PEAK, "--pauses", "50", sys.executable, "-c", work]
    job = subprocess.Popen(
        command, stdout=subprocess.PIPE, stderr=subprocess.DEVNULL, bufsize=0, env=env, **options)
    return job, int(job.stdout.readline())

for case in itertools.product(callers, moves, ["in a pause", "between pauses"]):
    caller, move, moment = case
    with leaving_nothing(case) as env:
        job, peak = start(caller, f"import os, signal\n{moves[move]}{GROW}print('finished')", env)
        worker = int(job.stdout.readline().split()[1])
        if moment == "in a pause": freeze_in_pause(peak, worker)
        os.kill(peak, signal.SIGKILL)
        job.wait()
        open("go", "w").close()
        output = job.communicate(timeout=30)[0]
        assert output == b"finished\n", (case, output)
        os.remove("go")

# If it's killed as it starts, the command runs once or not at all.
work = "import time; print('began', flush=True); time.sleep(0.05); print('finished')"
for case in itertools.product(callers, [0, 1, 2, 3, 4, 6, 8, 12]):
    caller, ms = case
    with leaving_nothing(case) as env:
        job, peak = start(caller, work, env)
        time.sleep(ms / 1000)
        os.kill(peak, signal.SIGKILL)
        output = job.communicate(timeout=30)[0]
        assert output in (b"", b"began\nfinished\n"), (case, output)
PYTHON
