"""Shared by the scripts that kill the program, or run it as a shell's job."""
import contextlib, glob, os, pty, re, select, shlex, signal, sys, time

PEAK = [os.environ["PROGRAM"], "--no-history"]

def eventually(condition, what):
    deadline = time.monotonic() + 30
    while not condition():
        assert time.monotonic() < deadline, f"this never came true: {what}"
        time.sleep(0.001)

def state(pid):
    with open(f"/proc/{pid}/stat") as stat:
        return stat.read().rpartition(")")[2].split()[0]

def freeze_in_pause(peak, worker):
    """Stops the program at a moment when it has the worker stopped."""
    def attempt():
        if state(worker) != "T": return False
        os.kill(peak, signal.SIGSTOP)
        time.sleep(0.05)
        if state(worker) == "T": return True
        os.kill(peak, signal.SIGCONT)
    eventually(attempt, "a pause")

def processes_with(variable):
    found = []
    for path in glob.glob("/proc/[0-9]*/environ"):
        with contextlib.suppress(OSError), open(path, "rb") as file:
            if variable.encode() in file.read().split(b"\0"): found.append(int(path.split("/")[2]))
    return found

@contextlib.contextmanager
def leaving_nothing(case):
    """Gives the variables for a run, and checks that none of its processes is left afterwards."""
    name = f"{os.getpid()} {case}"
    try:
        yield {**os.environ, "RUN": name}
        eventually(lambda: not processes_with(f"RUN={name}"), f"no process is left: {case}")
    finally:
        for pid in processes_with(f"RUN={name}"):
            with contextlib.suppress(ProcessLookupError): os.kill(pid, signal.SIGKILL)

class Terminal:
    def __init__(self, command, env):
        self.leader, self.master = pty.fork()
        if self.leader == 0:
            for key in (signal.SIGHUP, signal.SIGINT, signal.SIGTSTP, signal.SIGTTIN):
                signal.signal(key, signal.SIG_DFL)
            os.execvpe(command[0], command, {**env, "PS1": "prompt> ", "ENV": ""})
        self.shown = ""

    def type(self, keys): os.write(self.master, keys.encode())

    def expect(self, pattern):
        while not (found := re.search(pattern, self.shown)):
            assert select.select([self.master], [], [], 30)[0], f"no {pattern} in: {self.shown}"
            self.shown += os.read(self.master, 4096).decode(errors="replace")
        self.shown = self.shown[found.end():]
        return found

    def is_alone(self):
        """Whether the first process is the only one that's left in the terminal's session."""
        for path in glob.glob("/proc/[0-9]*/stat"):
            with contextlib.suppress(OSError), open(path) as file:
                letter, _, _, session = file.read().rpartition(")")[2].split()[:4]
                if int(session) == self.leader != int(path.split("/")[2]) and letter != "Z": return False
        return True

    def start(self, work, line="{}"):
        """Has the shell run Python under the program, and returns the pids of both."""
        with open("work", "w") as file: file.write(work)
        self.expect("prompt> ")
        announced = ["sh", "-c", 'echo peak $$ >&2; exec "$@"', "-"]
        self.type(line.format(shlex.join([*announced, *PEAK, "-n", "50", sys.executable, "work"])) + "\n")
        return int(self.expect(r"peak (\d+)\r")[1]), int(self.expect(r"worker (\d+)\r")[1])

@contextlib.contextmanager
def shell(case):
    with leaving_nothing(case) as env:
        terminal = Terminal(["sh", "-i"], env)
        yield terminal
        os.close(terminal.master)
        os.kill(terminal.leader, signal.SIGKILL)
        os.waitpid(terminal.leader, 0)

# Python that keeps earning pauses, long ones, until the file `go` exists.
GROW = """
import mmap, os, signal, sys, time
regions = [mmap.mmap(-1, 4096) for _ in range(10000)]
for region in regions: region[0] = 1
print("worker", os.getpid(), flush=True)
blocks = []
while not os.path.exists("go"):
    if len(blocks) < 40: blocks.append(b"x" * (8 << 20))
    time.sleep(0.1)
"""
