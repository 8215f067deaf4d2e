#!/bin/sh
# The command runs as it would by itself: its arguments, streams, signals and exit status.
set -eu
. "$(dirname "$0")/helpers.sh"

echo input > in
expect_exit 7 "$PROGRAM" sh -c 'cat; printf "[%s]" "$@"; echo third >&3; exit 7' - --help '' 'a b' \
  < in 3> third
[ "$(cat out)" = "$(printf 'input\n[--help][][a b]')" ] || fail "wrong output: $(cat out)"
expect_text third third

expect_exit 0 "$PROGRAM" printf %s "$(printf 'caf\351')"
printf 'caf\351' | cmp - out

expect_exit 0 env 'SURVEY=north face' "$PROGRAM" printenv SURVEY
expect_text out '^north face$'

# It inherits just what it would have: descriptors, limits and ignored signals. In a job of its own,
# the program starts it by a longer way.
python3 - <<'PYTHON'
import os, signal, subprocess
show = ["sh", "-c", "ls /proc/self/fd; grep -E '^(Sig[IB]|NoNew)' /proc/self/status; ulimit -a; env"]

def as_job():
    os.setpgrp()
    for ignored in (signal.SIGHUP, signal.SIGINT, signal.SIGTSTP): signal.signal(ignored, signal.SIG_IGN)

env = {"PATH": os.environ["PATH"], "SURVEY": "north"}
for prepare in (os.setsid, as_job):
    alone, watched = (
        subprocess.run(before + show, env=env, preexec_fn=prepare, capture_output=True).stdout
        for before in ([], [os.environ["PROGRAM"], "--no-history"]))
    assert alone == watched, (alone, watched)
PYTHON

expect_exit 7 "$PROGRAM" timeout 5 sh -c 'read word; sleep 0.5; echo got $word; exit 7' <<'INPUT'
granite
INPUT
[ "$(cat out)" = "got granite" ] || fail "wrong output: $(cat out)"
expect_text err Highest

expect_exit 143 "$PROGRAM" sh -c 'sleep 0.5; echo before; kill -TERM $$; echo after'
[ "$(cat out)" = before ] || fail "wrong output: $(cat out)"
expect_text err killed

# An orphan's exit code isn't taken for the command's.
expect_exit 255 "$PROGRAM" sh -c '( (sleep 0.1; exit 3) &) | cat; sleep 0.1; exit 255'

expect_exit 137 "$PROGRAM" sh -c 'kill -KILL $$'
expect_exit 127 "$PROGRAM" ./missing
expect_text err 'no such program'
expect_exit 126 "$PROGRAM" ./in
expect_exit 2 "$PROGRAM"

# A request to stop is passed on, and the command decides what to do about it.
"$PROGRAM" sh -c 'trap "exit 9" TERM; touch ready; for _ in $(seq 300); do sleep 0.1; done' 2> err &
eventually test -e ready
kill -TERM $!
code=0
wait $! || code=$?
[ "$code" = 9 ] || fail "exit code $code after SIGTERM"
expect_text err 'high-water mark'

# So is every other signal that would end a program, apart from SIGKILL and those for its own faults
# and limits. With no terminal, none of them has reached the command already.
python3 - <<'PYTHON'
import os, resource, signal, subprocess

harmless = "CHLD CONT STOP TSTP TTIN TTOU URG WINCH"
own = "KILL ABRT BUS FPE ILL PIPE SEGV STKFLT SYS TRAP XCPU XFSZ"
left_out = {getattr(signal, "SIG" + name) for name in f"{harmless} {own}".split()}
requests = sorted(int(each) for each in signal.valid_signals() - left_out)

def as_from_a_shell():
    resource.setrlimit(resource.RLIMIT_CORE, (0, 0))
    for request in requests: signal.signal(request, signal.SIG_DFL)

def status_after(request, handler):
    work = f"""
import os, signal, time
for request in {requests}: signal.signal(request, {handler})
print('ready', flush=True)
for _ in range(400): time.sleep(0.05)
"""
    peak = subprocess.Popen(
        [os.environ["PROGRAM"], "python3", "-c", work], start_new_session=True,
        preexec_fn=as_from_a_shell, stdout=subprocess.PIPE, stderr=subprocess.PIPE)
    assert peak.stdout.readline() == b"ready\n"
    peak.send_signal(request)
    assert b"high-water mark" in peak.communicate()[1], f"no report after signal {request}"
    return peak.returncode

for request in requests:
    assert status_after(request, "lambda got, _: os._exit(40 + got)") == 40 + request, request

    # After SIGINT the program ends by that signal too, so that a shell leaves its loop.
    expected = -request if request == signal.SIGINT else 128 + request
    assert status_after(request, "signal.SIG_DFL") == expected, request
PYTHON

# A signal to the whole job that the command withstands, as dd does SIGUSR1, doesn't end the watch.
expect_exit 3 setsid --wait "$PROGRAM" sh -c 'trap "" USR1; kill -USR1 0; sleep 0.3; exit 3'
expect_text err 'exited with 3'

# Ctrl-C or Ctrl-\ at a terminal reaches the command exactly once, wherever it has moved itself.
python3 - <<'PYTHON'
import os, pty
counter = """
import fcntl, os, signal, sys, termios, time
seen = []
for key in (signal.SIGINT, signal.SIGQUIT): signal.signal(key, lambda *_: seen.append(1))
signal.signal(signal.SIGTTOU, signal.SIG_IGN)
signal.signal(signal.SIGHUP, signal.SIG_IGN)
exec(sys.argv[1])
print('ready', flush=True)
deadline = time.monotonic() + 10
while not seen and time.monotonic() < deadline: time.sleep(0.01)
time.sleep(0.3)
sys.exit(len(seen))
"""
moves = {
    "nowhere": "",
    "to the background": "os.setpgrp()",
    "to a new foreground": "os.setpgrp(); os.tcsetpgrp(0, os.getpid())",
    "to a new session": "os.setsid()",
    "to another terminal": "os.setsid(); fcntl.ioctl(os.openpty()[1], termios.TIOCSCTTY, 0)",
}
for where, move in moves.items():
    for key in (b"\x03", b"\x1c"):
        pid, terminal = pty.fork()
        if pid == 0:
            os.execv(os.environ["PROGRAM"], ["peak", "python3", "-c", counter, move])
        assert b"ready" in os.read(terminal, 100)
        os.write(terminal, key)
        times = os.waitstatus_to_exitcode(os.waitpid(pid, 0)[1])
        assert times == 1, f"a command that moved {where} got {key} {times} times"
PYTHON

# Ctrl-C ends a command that has left the terminal's foreground, as timeout does.
python3 - <<'PYTHON'
import os, pty, signal
pid, terminal = pty.fork()
if pid == 0:
    os.execv(os.environ["PROGRAM"], ["peak", "timeout", "5", "sh", "-c", "echo ready; exec sleep 9"])
assert b"ready" in os.read(terminal, 100)
os.write(terminal, b"\x03")
code = os.waitstatus_to_exitcode(os.waitpid(pid, 0)[1])
assert code in (-signal.SIGINT, 128 + signal.SIGINT), f"exit code {code} after Ctrl-C"
PYTHON

# As a job, it learns how the command started and ended, and its orphans' marks, through an anchor.
expect_exit 127 as_job ./missing
expect_text err 'no such program'
expect_exit 126 as_job ./in
expect_exit 137 as_job sh -c 'kill -KILL $$'
expect_exit 3 as_job sh -c 'trap "" USR1; kill -USR1 0; sleep 0.3; exit 3'
expect_exit 0 as_job --pauses 0 sh -c '(python3 -c "b\"x\" * (300 << 20)" &) | cat; sleep 0.1'
expect_text err 'Missed: 3[01][0-9]\.. MiB'
