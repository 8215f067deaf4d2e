#!/bin/sh
# A parent that stops itself when its child is stopped, as script does, isn't left stopped by a pause.
set -eu
. "$(dirname "$0")/helpers.sh"

if ! script --version > /dev/null; then
  echo "this needs script" > "$SKIP_FILE"
  exit 0
fi

cat > busy.py <<'PYTHON'
import time
mesh = b"m" * (200 << 20)
end = time.time() + 0.7
while time.time() < end: pass
print("done")
PYTHON

# expect_done LINE [LOW HIGH]: it prints "done", and the block is a region of the report. On a busy
# machine, each stall on the way up takes a pause.
expect_done() {
  expect_exit 0 "$PROGRAM" --no-history --pauses 30 timeout -s KILL 20 sh -c "$1"
  [ "$(tr -d '\r' < out | tail -n 1)" = done ] || fail "$1 printed: $(tail -c 200 out)"
  grep -A 1 'Regions$' err > first_region
  expect_size first_region 'anonymous at 0x' "${2-200}" "${3-204}"
}

expect_done "script -qec 'sleep 0.7; python3 busy.py' log < /dev/null"

cat > hold.py <<'PYTHON'
import sys, time
mesh = b"m" * (60 << 20)
time.sleep(0.3)
print("x" * int(sys.argv[1]))
time.sleep(0.3)
print("done")
PYTHON

# mirror.py HOW COMMAND...: a parent that's like script, but looks for its child's news in other ways.
cat > mirror.py <<'PYTHON'
import os, signal, sys, time
signal.pthread_sigmask(signal.SIG_BLOCK, [signal.SIGCHLD])
child = os.posix_spawnp(sys.argv[2], sys.argv[2:], os.environ, setsigmask=[])
while not os.waitpid(child, os.WNOHANG)[0]:
    end = time.monotonic() + 0.6
    while sys.argv[1] == "late" and time.monotonic() < end: pass
    if signal.sigwaitinfo([signal.SIGCHLD]).si_code == os.CLD_STOPPED:
        if sys.argv[1] == "slowly": time.sleep(0.03)
        signal.raise_signal(signal.SIGSTOP)
PYTHON

# Wherever the parent is, and whatever it's doing at the pause. With input that nobody reads, script
# sleeps for two seconds, and if its command ended meanwhile, that news would be lost.
for line in \
  "script -qec 'exec python3 hold.py 0' log < /dev/null" \
  "script -qec \"script -qec 'python3 hold.py 0' inner\" log < /dev/null" \
  "bash -mc \"script -qec 'python3 hold.py 0' log < /dev/null > shown && cat shown\"" \
  "echo unread | script -qec 'python3 hold.py 0' log" \
  "script -qec 'python3 hold.py 70000' log < /dev/null | (sleep 1.5; cat)" \
  "python3 mirror.py slowly python3 hold.py 0" \
  "python3 mirror.py late python3 hold.py 0"; do
  expect_done "$line" 60 64
done

python_with_jobs - <<'PYTHON'
import contextlib, os, signal, subprocess, time
from jobs import *

with open("grow", "w") as file: file.write(GROW + "print('finished')")

@contextlib.contextmanager
def logged(case):
    """Gives the pids of the program, script and its command, and checks that the job then finishes."""
    with leaving_nothing(case) as env:
        command = [*PEAK, "-n", "50", "-o", "report", "script", "-qec", "exec python3 grow", "log"]
        job = subprocess.Popen(command, stdin=subprocess.DEVNULL, stdout=subprocess.PIPE, bufsize=0, env=env)
        worker = int(job.stdout.readline().split()[1])
        yield job.pid, int(open(f"/proc/{worker}/stat").read().split()[3]), worker
        open("go", "w").close()
        assert job.communicate(timeout=30)[0] == b"finished\r\n", case
        os.remove("go")

with logged("killed in a pause") as (peak, script, worker):
    freeze_in_pause(peak, worker)
    os.kill(peak, signal.SIGKILL)

# A stop that somebody else sends is theirs to undo, even if it's script that passes it up. It's sent
# while the program is frozen between two pauses, since a pause's own resume would undo it.
for target in "script", "its command":
    with logged(target) as (peak, script, worker):
        def stop_between_pauses():
            os.kill(peak, signal.SIGSTOP)
            time.sleep(0.05)
            if is_running := "T" not in (state(script), state(worker)):
                os.kill(script if target == "script" else worker, signal.SIGSTOP)
                eventually(lambda: state(script) == "T", "script is stopped")
            os.kill(peak, signal.SIGCONT)
            return is_running
        eventually(lambda: state(worker) == "T", "a pause")
        eventually(stop_between_pauses, "a moment between pauses")
        time.sleep(1)
        assert state(script) == "T", target
        os.kill(script, signal.SIGCONT)
PYTHON
