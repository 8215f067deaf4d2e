"""Shared by the scripts that kill the program, or run it as a shell's job."""
import contextlib, glob, os, signal, time

PEAK = [os.environ["PROGRAM"], "--no-history"]

def eventually(condition, what):
    deadline = time.monotonic() + 30
    while not condition():
        assert time.monotonic() < deadline, f"this never came true: {what}"
        time.sleep(0.001)

def state(pid):
    with open(f"/proc/{pid}/stat") as stat:
        return stat.read().rpartition(")")[2].split()[0]

def freeze_in_pause(peak, worker):
    """Stops the program at a moment when it has the worker stopped."""
    def attempt():
        if state(worker) != "T": return False
        os.kill(peak, signal.SIGSTOP)
        time.sleep(0.05)
        if state(worker) == "T": return True
        os.kill(peak, signal.SIGCONT)
    eventually(attempt, "a pause")

def processes_with(variable):
    found = []
    for path in glob.glob("/proc/[0-9]*/environ"):
        with contextlib.suppress(OSError), open(path, "rb") as file:
            if variable.encode() in file.read().split(b"\0"): found.append(int(path.split("/")[2]))
    return found

@contextlib.contextmanager
def leaving_nothing(case):
    """Gives the variables for a run, and checks that none of its processes is left afterwards."""
    name = f"{os.getpid()} {case}"
    try:
        yield {**os.environ, "RUN": name}
        eventually(lambda: not processes_with(f"RUN={name}"), f"no process is left: {case}")
    finally:
        for pid in processes_with(f"RUN={name}"):
            with contextlib.suppress(ProcessLookupError): os.kill(pid, signal.SIGKILL)

# Python that keeps earning pauses, long ones, until the file `go` exists.
GROW = """
import mmap, os, signal, sys, time
regions = [mmap.mmap(-1, 4096) for _ in range(10000)]
for region in regions: region[0] = 1
print("worker", os.getpid(), flush=True)
blocks = []
while not os.path.exists("go"):
    if len(blocks) < 40: blocks.append(b"x" * (8 << 20))
    time.sleep(0.1)
"""
