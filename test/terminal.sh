#!/bin/sh
# At an interactive shell, a job that has the program in it behaves as it would without.
set -eu
. "$(dirname "$0")/helpers.sh"

python_with_jobs - <<'PYTHON'
import os, signal, sys, time
from jobs import *

def suspend(terminal, peak, worker):
    terminal.type("\x1a")
    terminal.expect("Stopped")
    eventually(lambda: state(peak) == state(worker) == "T", "the job is stopped")

hello = "import os, sys, time; print('worker', os.getpid(), file=sys.stderr)\n"
echo = hello + "print('got', input(), flush=True); sys.exit(7)"

with shell("Ctrl-Z, fg and reading") as terminal:
    suspend(terminal, *terminal.start(echo))
    terminal.type("fg; echo code $?\ngranite\n")
    terminal.expect("(?s)got granite.*exited with 7.*code 7")

with shell("a pipeline that reads the terminal at both ends") as terminal:
    terminal.start(echo, "{} | (read one; read two < /dev/tty; echo $one and $two)")
    terminal.type("granite\nslate\n")
    terminal.expect("got granite and slate")

with shell("a hangup") as terminal:
    terminal.start(hello + "time.sleep(100)")

with shell("a hangup after Ctrl-Z") as terminal:
    suspend(terminal, *terminal.start(hello + "time.sleep(100)"))

with shell("killed in a pause") as terminal:
    peak, worker = terminal.start(GROW + "print('finished')")
    freeze_in_pause(peak, worker)
    os.kill(peak, signal.SIGKILL)
    terminal.expect("prompt> ")
    open("go", "w").close()
    terminal.expect("finished")
    os.remove("go")

# The shell has taken the terminal back, so a read fails. It mustn't stop the command for good.
with shell("killed in a pause, just before a read") as terminal:
    peak, worker = terminal.start(GROW + "try: os.read(0, 1)\nexcept OSError: print('finished')")
    freeze_in_pause(peak, worker)
    terminal.expect("prompt> ")
    open("go", "w").close()
    time.sleep(0.1)
    os.kill(peak, signal.SIGKILL)
    terminal.expect("finished")
    os.remove("go")

# Ctrl-Z was somebody else's stop, so it's theirs to undo.
with shell("killed after Ctrl-Z") as terminal:
    peak, worker = terminal.start(hello + "time.sleep(0.5); print('finished')")
    suspend(terminal, peak, worker)
    os.kill(peak, signal.SIGKILL)
    time.sleep(0.3)
    os.kill(worker, signal.SIGCONT)
    terminal.expect("finished")

# With no shell to resume it, Ctrl-Z does nothing.
with leaving_nothing("no shell") as env:
    terminal = Terminal([*PEAK, sys.executable, "-c", echo], env)
    terminal.expect("worker")
    terminal.type("\x1a")
    terminal.expect(r"\^Z")
    terminal.type("granite\n")
    terminal.expect("(?s)got granite.*exited with 7")
PYTHON
