#!/bin/sh
# A background job whose shell ends fares as it would without the program.
set -eu
. "$(dirname "$0")/helpers.sh"

python_with_jobs - <<'PYTHON'
import contextlib, os, shlex, signal, sys, time
from jobs import *

def start_inner_shell(terminal):
    terminal.expect("prompt> ")
    terminal.type("sh -i\n")
    terminal.expect("prompt> ")

def has_finished(): return os.path.exists("out") and open("out").read() == "finished\n"

# The first shell keeps the terminal open, and is all that's left in the end.
with shell("a read after the shell has ended") as terminal:
    start_inner_shell(terminal)
    job = [*PEAK, "-o", "report", "sh", "-c", "sleep 1.5; read a; echo finished > out"]
    terminal.type(shlex.join(job) + " &\n")
    time.sleep(0.5)
    terminal.type("exit\n")
    eventually(lambda: has_finished() or terminal.is_alone(), "the job's end")
    assert has_finished()
    eventually(terminal.is_alone, "no process is left")
    assert "exited with 0" in open("report").read()

# work ACT SHELL DELAY: does that, so long after the shell has ended.
with open("work", "w") as file: file.write("""
import os, select, signal, sys, termios, time
act, shell, delay = sys.argv[1:]
terminal, ending = os.open("/dev/tty", os.O_RDWR), os.pidfd_open(int(shell))
for stop in signal.SIGTTIN, signal.SIGTTOU: signal.signal(stop, signal.SIG_DFL)
print("worker", os.getpid(), file=sys.stderr)
if act == "is suspended": os.killpg(0, signal.SIGTSTP)
if act != "reads too soon": select.select([ending], [], [])
time.sleep(float(delay))
try:
    if act == "sets modes": termios.tcsetattr(terminal, termios.TCSANOW, termios.tcgetattr(terminal))
    else: os.read(terminal, 1)
except (OSError, termios.error): open("out", "w").write("finished\\n")
""")

def finishes(line, runner, act, delay):
    with contextlib.suppress(FileNotFoundError): os.remove("out")
    with shell((line, runner, act, delay)) as terminal:
        start_inner_shell(terminal)
        work = f"{sys.executable} work '{act}' $SHELL_PID {delay}"
        terminal.type(f"export SHELL_PID=$$; {line.format(shlex.join(runner), work)} &\n")
        worker = int(terminal.expect(r"worker (\d+)\r")[1])
        if act in ("is suspended", "reads too soon"):
            eventually(lambda: state(worker) == "T", "the job is stopped")
            time.sleep(1)
        terminal.type("kill -KILL $$\n")
        eventually(terminal.is_alone, f"no process is left: {line} {act} {delay}")
    return has_finished()

lines = ["{} {}", "{} {} | cat", 'sh -c "{} {}; true"', "{} timeout 60 {}"]
cases = [(line, "reads", delay) for line in lines for delay in (0, 0.002, 0.3)]
cases += [(lines[0], act, 0) for act in ("sets modes", "is suspended", "reads too soon")]
for line, act, delay in cases:
    without, under = (finishes(line, runner, act, delay) for runner in ([], [*PEAK, "-o", "report"]))
    assert under == without == (act in ("reads", "sets modes")), (line, act, delay, without, under)

# A script that left the program behind still ties the group, and may end in a pause.
with open("grow", "w") as file: file.write(GROW + "print('finished')")
for linger, is_killed in (0, False), (0.3, False), (0, True):
    with shell(("a script's end", linger, is_killed)) as terminal:
        terminal.expect("prompt> ")
        os.mkfifo("end")
        job = shlex.join([*PEAK, "-n", "500", sys.executable, "grow"])
        script = f"({job} & echo peak $!; sleep {linger}); read _ < end"
        terminal.type(shlex.join(["sh", "-c", script]) + "\n")
        peak, worker = (int(terminal.expect(name + r" (\d+)\r")[1]) for name in ("peak", "worker"))
        time.sleep(2 * linger)
        if not is_killed: eventually(lambda: state(worker) == "T", "a pause")
        open("end", "w").close()
        terminal.expect("prompt> ")
        keeper = int(open(f"/proc/{worker}/stat").read().split()[3])
        eventually(lambda: os.getsid(keeper) == keeper, "the keeper has left the session")

        # The command still outlives the program.
        if is_killed:
            freeze_in_pause(peak, worker)
            os.kill(peak, signal.SIGKILL)
        open("go", "w").close()
        terminal.expect("finished")
        for name in "go", "end": os.remove(name)
PYTHON
