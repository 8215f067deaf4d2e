#!/bin/sh
# All of the command's processes are found, and only memory that's held together is added up.
set -eu
. "$(dirname "$0")/helpers.sh"

# hold NAME [OTHER]: holds 100 MiB for a second, from when OTHER holds its own.
cat > hold <<'PYTHON'
import os, sys, time
block = b"x" * (100 << 20)
open(sys.argv[1], "w").close()
while not os.path.exists(sys.argv[-1]): time.sleep(0.01)
time.sleep(1)
PYTHON

# One after the other.
expect_exit 0 "$PROGRAM" sh -c 'python3 hold a; python3 hold b'
expect_text err 'Highest capture \(H\): 1[01][0-9]\.. MiB'
expect_text err 'high-water mark: 1[01][0-9]\.. MiB'

# Together, where one is an orphan in a session of its own.
expect_exit 0 "$PROGRAM" sh -c '(setsid python3 hold c d &); python3 hold d c'
expect_text err 'Highest capture \(H\): 2[0-3][0-9]\.. MiB'
expect_text err 'high-water mark: 1[01][0-9]\.. MiB'

# A child that this program inherits isn't the command's.
expect_exit 0 sh -c 'python3 hold e f & exec "$PROGRAM" python3 hold f e'
expect_text err 'Highest capture \(H\): 1[01][0-9]\.. MiB'

# Nor is its mark, whether it ends during the run or has ended before.
expect_exit 0 python3 - <<'PYTHON'
import os

def spike():
    b"x" * (300 << 20)
    os._exit(0)

ended = os.fork() or spike()
os.waitid(os.P_PID, ended, os.WEXITED | os.WNOWAIT)
os.mkfifo("started")
if os.fork() == 0:
    os.open("started", os.O_WRONLY)
    spike()
os.execv(os.environ["PROGRAM"], ["peak", "sh", "-c", "cat started; python3 hold g"])
PYTHON
expect_text err 'high-water mark: 1[01][0-9]\.. MiB'

# A child of vfork borrows its parent's memory until it starts its own program.
expect_exit 0 "$PROGRAM" python3 -c '
import os
block = b"x" * (200 << 20)
for _ in range(2000): os.waitpid(os.posix_spawn("/bin/true", ["true"], {}), 0)'
expect_text err '^ 2[01][0-9]\.. MiB │'

# That's so even while another thread changes the memory. This child waits to open a pipe.
mkfifo gate
expect_exit 0 "$PROGRAM" --no-history --pauses 30 python3 - <<'PYTHON'
import ctypes, os, subprocess, threading, time
libc = ctypes.CDLL(None)
block = b"x" * (200 << 20)
time.sleep(0.3)
actions = ctypes.create_string_buffer(256)
libc.posix_spawn_file_actions_init(actions)
libc.posix_spawn_file_actions_addopen(actions, 0, b"gate", os.O_RDONLY, 0)
words = (ctypes.c_char_p * 2)(b"true", None)

def spawn():
    libc.posix_spawnp(ctypes.byref(ctypes.c_int()), b"true", actions, None, words, None)
    for _ in range(500): subprocess.run(["true"])

def churn():
    libc.malloc.restype = ctypes.c_void_p
    while True:
        spare = ctypes.c_void_p(libc.malloc(40 << 20))
        libc.memset(spare, 1, 40 << 20)
        libc.free(spare)

threading.Thread(target=spawn).start()
threading.Thread(target=churn, daemon=True).start()
time.sleep(1)
os.close(os.open("gate", os.O_WRONLY))
PYTHON
expect_text err '^ 2[3-6][0-9]\.. MiB │'
expect_text err 'Highest capture \(H\): 2[0-6][0-9]\.. MiB'

# A child of fork has memory of its own, even if it does just what its parent does.
cat > forks <<'PYTHON'
import os, time
if os.fork(): os._exit(os.wait()[1])
os.fork()
block = b"x" * (100 << 20)
time.sleep(3)
PYTHON
expect_exit 0 "$PROGRAM" --count resident --no-history python3 forks
expect_text err 'usual level was 2[0-4][0-9]\.. MiB|Typical capture \(T\): 2[0-4][0-9]\.. MiB'
expect_text err '^ 2[0-4][0-9]\.. MiB │'
expect_exit 0 "$PROGRAM" --history fork_runs python3 forks
expect_text fork_runs '"usual_bytes":2[1-5][0-9]{7},'
expect_text err '^ 2[0-4][0-9]\.. MiB │'

# A process that another thread started is paused and counted. It gets SIGCONT after each pause.
cat > paused_hold <<'PYTHON'
import signal, time
signal.signal(signal.SIGCONT, lambda *_: open("was_paused", "w").close())
block = b"x" * (100 << 20)
time.sleep(1)
PYTHON
expect_exit 0 "$PROGRAM" python3 -c '
import subprocess, threading
threading.Thread(target=subprocess.run, args=[["python3", "paused_hold"]]).start()'
expect_text err 'Highest capture \(H\): 1[0-3][0-9]\.. MiB'
[ -e was_paused ] || fail "a thread's child was never paused"

# Threads can outlive the main one.
expect_exit 0 "$PROGRAM" python3 -c '
import ctypes, os, threading, time
def work():
    time.sleep(0.2)
    block = b"x" * (100 << 20)
    time.sleep(1)
    os._exit(0)
threading.Thread(target=work).start()
ctypes.CDLL(None).pthread_exit(None)'
expect_text err 'Highest capture \(H\): 1[01][0-9]\.. MiB'

# The program's own helpers are in neither the tables nor the mark, and have ended when it has. In a
# job of its own, it has the most of them.
python_with_jobs - <<'PYTHON'
import re, subprocess
from jobs import *

def report(*command):
    with leaving_nothing(command) as env:
        run = subprocess.run([*PEAK, *command], env=env, preexec_fn=os.setpgrp, stderr=subprocess.PIPE)
        assert not processes_with(f"RUN={env['RUN']}")
    return run.stderr.decode()

assert set(re.findall(r"(\S+) \(\d+\)", report("sleep", "0.5"))) == {"sleep"}
for _ in range(50): assert not re.search(r"mark: [\d.]+ MiB\. ", report("true"))

# The command is still followed to its end if its keeper is killed.
survivor = report("sh", "-c", "sleep 0.5; kill -KILL $PPID; python3 hold h; exit 3")
assert re.search(r"(?s)exited with 3.*Highest capture \(H\): 1[01]\d\.. MiB", survivor), survivor
PYTHON
