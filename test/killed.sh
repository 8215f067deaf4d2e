#!/bin/sh
# If the program is killed in the middle of a pause, the command is resumed and finishes its work.
set -eu
. "$(dirname "$0")/helpers.sh"

python3 - <<'PYTHON'
import os, signal, subprocess, time

# So many regions take a while to read, which leaves time to strike.
work = """
import mmap, os, sys, time
print(os.getpid(), flush=True)
regions = [mmap.mmap(-1, 4096) for _ in range(30000)]
for region in regions: region[0] = 1
block = b'x' * (100 << 20)
time.sleep(2)
print('finished', flush=True)
"""

def is_stopped(pid):
    with open(f"/proc/{pid}/stat") as stat:
        return stat.read().rpartition(")")[2].split()[0] == "T"

command = [os.environ["PROGRAM"], "sh", "-c", 'python3 -c "$0"; echo shell finished', work]
peak = subprocess.Popen(command, stdout=subprocess.PIPE, text=True)
worker = int(peak.stdout.readline())
try:
    # The program is frozen first, to be sure that the pause is still on when it's killed.
    while True:
        while not is_stopped(worker): pass
        peak.send_signal(signal.SIGSTOP)
        time.sleep(0.05)
        if is_stopped(worker): break
        peak.send_signal(signal.SIGCONT)
    peak.kill()
    assert peak.communicate(timeout=30)[0] == "finished\nshell finished\n"
except BaseException:
    peak.kill()
    os.kill(worker, signal.SIGKILL)
    raise
PYTHON
