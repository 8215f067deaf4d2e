#!/bin/sh
# At an interactive shell, a job that has the program in it behaves as it would without.
set -eu
. "$(dirname "$0")/helpers.sh"

PYTHONPATH="$(dirname "$0")" python3 -B - <<'PYTHON'
import contextlib, os, pty, re, select, shlex, signal, sys, time
from jobs import *

class Terminal:
    def __init__(self, command, env):
        self.leader, self.master = pty.fork()
        if self.leader == 0:
            for key in (signal.SIGHUP, signal.SIGINT, signal.SIGTSTP, signal.SIGTTIN):
                signal.signal(key, signal.SIG_DFL)
            os.execvpe(command[0], command, {**env, "PS1": "prompt> ", "ENV": ""})
        self.shown = ""

    def type(self, keys): os.write(self.master, keys.encode())

    def expect(self, pattern):
        while not (found := re.search(pattern, self.shown)):
            assert select.select([self.master], [], [], 30)[0], f"no {pattern} in: {self.shown}"
            self.shown += os.read(self.master, 4096).decode(errors="replace")
        self.shown = self.shown[found.end():]
        return found

    def start(self, work, line="{}"):
        """Has the shell run Python under the program, and returns the pids of both."""
        with open("work", "w") as file: file.write(work)
        self.expect("prompt> ")
        announced = ["sh", "-c", 'echo peak $$ >&2; exec "$@"', "-"]
        self.type(line.format(shlex.join([*announced, *PEAK, "-n", "50", sys.executable, "work"])) + "\n")
        return int(self.expect(r"peak (\d+)\r")[1]), int(self.expect(r"worker (\d+)\r")[1])

@contextlib.contextmanager
def shell(case):
    with leaving_nothing(case) as env:
        terminal = Terminal(["sh", "-i"], env)
        yield terminal
        os.close(terminal.master)
        os.kill(terminal.leader, signal.SIGKILL)
        os.waitpid(terminal.leader, 0)

def suspend(terminal, peak, worker):
    terminal.type("\x1a")
    terminal.expect("Stopped")
    eventually(lambda: state(peak) == state(worker) == "T", "the job is stopped")

hello = "import os, sys, time; print('worker', os.getpid(), file=sys.stderr)\n"
echo = hello + "print('got', input(), flush=True); sys.exit(7)"

with shell("Ctrl-Z, fg and reading") as terminal:
    suspend(terminal, *terminal.start(echo))
    terminal.type("fg; echo code $?\ngranite\n")
    terminal.expect("(?s)got granite.*exited with 7.*code 7")

with shell("a pipeline that reads the terminal at both ends") as terminal:
    terminal.start(echo, "{} | (read one; read two < /dev/tty; echo $one and $two)")
    terminal.type("granite\nslate\n")
    terminal.expect("got granite and slate")

with shell("a hangup") as terminal:
    terminal.start(hello + "time.sleep(100)")

with shell("a hangup after Ctrl-Z") as terminal:
    suspend(terminal, *terminal.start(hello + "time.sleep(100)"))

with shell("killed in a pause") as terminal:
    peak, worker = terminal.start(GROW + "print('finished')")
    freeze_in_pause(peak, worker)
    os.kill(peak, signal.SIGKILL)
    terminal.expect("prompt> ")
    open("go", "w").close()
    terminal.expect("finished")
    os.remove("go")

# The shell has taken the terminal back, so a read fails. It mustn't stop the command for good.
with shell("killed in a pause, just before a read") as terminal:
    peak, worker = terminal.start(GROW + "try: os.read(0, 1)\nexcept OSError: print('finished')")
    freeze_in_pause(peak, worker)
    terminal.expect("prompt> ")
    open("go", "w").close()
    time.sleep(0.1)
    os.kill(peak, signal.SIGKILL)
    terminal.expect("finished")
    os.remove("go")

# Ctrl-Z was somebody else's stop, so it's theirs to undo.
with shell("killed after Ctrl-Z") as terminal:
    peak, worker = terminal.start(hello + "time.sleep(0.5); print('finished')")
    suspend(terminal, peak, worker)
    os.kill(peak, signal.SIGKILL)
    time.sleep(0.3)
    os.kill(worker, signal.SIGCONT)
    terminal.expect("finished")

# With no shell to resume it, Ctrl-Z does nothing.
with leaving_nothing("no shell") as env:
    terminal = Terminal([*PEAK, sys.executable, "-c", echo], env)
    terminal.expect("worker")
    terminal.type("\x1a")
    terminal.expect(r"\^Z")
    terminal.type("granite\n")
    terminal.expect("(?s)got granite.*exited with 7")
PYTHON
