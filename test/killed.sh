#!/bin/sh
# If the program is killed in the middle of a pause, the command is resumed and finishes its work.
set -eu
. "$(dirname "$0")/helpers.sh"

python_with_jobs - <<'PYTHON'
import os, signal, subprocess
from jobs import *

# So many regions take a while to read, which leaves time to strike.
work = """
import mmap, os, sys, time
print(os.getpid(), flush=True)
regions = [mmap.mmap(-1, 4096) for _ in range(30000)]
for region in regions: region[0] = 1
block = b'x' * (100 << 20)
time.sleep(2)
print('finished', flush=True)
"""

def output_if_killed_in_pause(command, kill, **options):
    peak = subprocess.Popen([*PEAK, *command], stdout=subprocess.PIPE, text=True, **options)
    worker = int(peak.stdout.readline())
    try:
        # The program is frozen first, to be sure that the pause is still on when it's killed.
        freeze_in_pause(peak.pid, worker)
        kill(peak.pid, signal.SIGKILL)
        return peak.communicate(timeout=30)[0]
    except BaseException:
        peak.kill()
        os.kill(worker, signal.SIGKILL)
        raise

in_shell = ["sh", "-c", 'python3 -c "$0"; echo shell finished', work]
assert output_if_killed_in_pause(in_shell, os.kill) == "finished\nshell finished\n"

# The guardian is spared when the program's whole group is killed.
apart = ["setsid", "python3", "-c", work]
assert output_if_killed_in_pause(apart, os.killpg, start_new_session=True) == "finished\n"

# Linux hangs up on a stopped group that loses its last parent elsewhere in the session. That's the
# program's own if it leads a job, and the one that timeout makes.
leads_job = {"preexec_fn": os.setpgrp}
for before, options in [
    ([], leads_job), (["nohup"], leads_job), (["timeout", "60"], leads_job), (["timeout", "60"], {}),
]:
    output = output_if_killed_in_pause([*before, "python3", "-c", work], os.kill, **options)
    assert output == "finished\n", (before, options, output)
PYTHON
