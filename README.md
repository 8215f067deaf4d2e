# Caught at the Peak

Some commands need far more memory for one second than at any other time. `peak` shows what that memory was. It runs your command, anticipates its peaks, and pauses it for a few milliseconds to take a *capture*, which is a reading of its processes and their regions of memory. The report sets the highest capture beside a typical one, and says how much of the peak was missed.

A pause can change some commands' output, or hang them. Read [the first of the limits](#what-can-change-a-commands-output-or-hang-it) before you use it on work that matters.

## Running it
It needs Linux 5.14 or later, the usual `timeout` and `setsid` programs, and no privileges. These commands build it, and run it twice on an example in Python that frees its peak the instant it's built:

    stet build -o peak
    mkdir -p tmp && head -c 1000000 /dev/zero > tmp/north.dem
    ./peak --top 3 --input tmp/north.dem python3 examples/terrain.py tmp/north.dem 0
    ./peak --top 3 --input tmp/north.dem python3 examples/terrain.py tmp/north.dem 0

The second run aims by the first. Here's most of its report, though your figures will differ:

    Aimed by an earlier run, at a peak of 453.1 MiB.
    Pauses: 4 of 10 allowed, 12.7 ms in all, and 3.4 ms at the longest.

     453.1 MiB │                                    ▂█
               │                                    ██
               │                                    ██
               │                                   ▇██
               │▂▅▅▅▅▅▅▅▅▅▅▅▅▅▅▅▅▅▅▅▅▅▅▅▅▅▅▅▅▅▅▅▅▅▅███▅▅▅▅▅▅▅▅▅▅▅▅▅▅▅▅▅▅▅▅▅▅
               └──T──────────────────────────────────H────────────────────── 3.27 s

    Highest capture (H): 444.8 MiB at 2.03 s, 60% through the input.
    Typical capture (T): 53.2 MiB at 0.11 s, 1% through the input.
    Kernel's high-water mark: 453.1 MiB, in python3 (2091). Missed: 8.2 MiB (1.8%).

      Highest   Typical      Change  Processes
    444.8 MiB  53.2 MiB  +391.6 MiB  python3 (2091)
    444.8 MiB  53.2 MiB  +391.6 MiB  total

      Highest   Typical      Change  Regions
    432.4 MiB  40.8 MiB  +391.6 MiB  anonymous at 0x7f11bd38d000
      5.1 MiB   5.1 MiB           -  /usr/lib/libpython3.11.so.1.0
      2.9 MiB   2.9 MiB           -  anonymous at 0x7f11d8d85000
      4.4 MiB   4.4 MiB           -  24 others

The kernel's high-water *mark* is the most that any one process had in memory at once. A `+` on the time axis is another capture.

| Option | Meaning |
|-|-|
| `-n`, `--pauses N` | Pause the command at most N times (10 by default) |
| `--count once`, `--count resident` | Count a page that several processes share once (the default), or in each one's resident total |
| `-i`, `--input FILE` | Follow the command's position in this file, and aim later runs by it |
| `--top N` | List the N largest processes, regions and programs (8 by default) |
| `--programs` | End the report with each program's own peak |
| `-o`, `--report FILE` | Write the report here, and not to standard error |
| `--history FILE` | Keep earlier runs here, and not in `$XDG_STATE_HOME/peak` or `~/.local/state/peak` |
| `--no-history` | Neither use earlier runs nor save this one |

The exit code is the command's, or 128 plus the signal that killed it. It's 127 if the command wasn't found, 126 if it couldn't start, 125 if `peak` itself failed, and 2 for a wrong option.

With `--programs`, the report ends with a line such as `dd (2095) peaked at 201.9 MiB.` for each program, the largest first. That's the highest mark that was sampled in any process of that name, so it needs no pause. The lines are from different moments, so don't add them up.

## How it works
`peak` takes a *sample* of each process's totals from /proc every 10 ms, and every millisecond while memory climbs or a peak is due. For a capture it sends SIGSTOP, reads each process's smaps, and sends SIGCONT.

- A first run pauses when a climb levels off, and each time that memory doubles. One pause goes to a typical moment.
- A later run on an input of the same size, or with none, keeps half its pauses for the known peak. If that peak held for a while, it waits for memory to get there.
- A later run on another size of input keeps them until the command reaches the position where the peak came before.

By default, a page that several processes share counts once. The table of processes divides it among them, and the table of regions gives it one row. The samples are then estimates that err low, and come less often.

A process that's being traced, or is found waiting in a write, isn't stopped. If its regions can't be had, it counts with its whole total, as "not readable".

If `peak` is killed, the command is resumed and runs to its end. Up to four small helper processes see to that, and one of them shows as `timeout 0`. They aren't in the report, and they end when the command does. NOTES.md has the finer rules.

## Limits

### What can change a command's output, or hang it
`--pauses 0` avoids the first six of these.

- **A write can be cut short, with no warning.** A stop makes a long write return early, and some programs don't write the rest. That can happen if the write begins just as the pause does, or isn't kept waiting while `peak` looks. **Later runs are the likeliest to do it,** since they aim at the top, where a job often begins to write. With `python3 -u -c 'import os; print(os.urandom(20_000_000).hex())'` piped into `gzip -1`, output was lost in 4 of 100 runs that shared a history, and in none of 100 first runs.
- **So can other long calls,** such as `getrandom`, or a large read from /dev/zero or /dev/urandom, or with `MSG_WAITALL`. `dd if=/dev/zero of=big bs=500M count=1` may write much less, unless it has `iflag=fullblock`.
- **A command may notice a pause.** It gets SIGCONT, and a call such as `epoll_wait` may return EINTR. A parent gets SIGCHLD, and may hang if it takes that to mean that a child has ended.
- **`script` can wait for good,** if its command ends within a few milliseconds of a pause. That has only been seen on an overloaded machine.
- **A traced shell with job control takes a pause for Ctrl-Z,** and goes on before its stage has ended. At a terminal, `peak strace -o /dev/null bash -mc 'sleep 1; echo rc $?'` prints `rc 147`. A tracer that attaches during a pause may see it too.
- **A pause can undo a stop,** if somebody else sends that during the pause, or if a parent means to stop itself within 250 ms of its child's pause.
- **A command that moves to a group of its own is stopped if it reads the terminal,** as it is in a script. `peak timeout 9 cat` is one, and `timeout --foreground` avoids it.
- **`--report` replaces its file, even if the command's output goes there.** After `peak -o log seq 2 >> log`, the log has only the report. `-o /dev/stdout` keeps everything.
- **The command starts with no signals blocked,** even if `peak`'s caller had blocked some.
- **A job that you stopped, as with Ctrl-Z, stays stopped** if `peak` is then killed. `kill -CONT` resumes it.
- **A kill can still get the command hung up.** That happens if `peak` is killed while it leads a terminal's session, as under `ssh -t`, so use `nohup` there. If the command has made its own session, it may also happen to a group whose launcher gets SIGKILL during a pause.

### Peaks that may be missed
- With a few thousand threads, a pause takes so long that a later run may waste its last one on a peak of 100 ms.
- Under `--count once`, a peak of 100 ms may be seen too late from about 200 processes, or from about 2 GiB in one of several. The estimate needs an occasional reading, which holds up the samples for up to 30 ms for each GiB of a process.
- So may one from about 1 GiB in all, if it's made by overwriting, filling shared memory or mapping files, while /proc/vmstat is hidden or other programs are rapidly taking, mapping or freeing memory.
- Where Linux hides which call a thread is in, as with Yama's `ptrace_scope` at 2 or 3, any process with a sleeping thread is taken to be writing. Little is paused then, and only memory that holds still gets its regions.
- If a process goes unstopped, and its climb ends just as a pause gives up waiting for it to hold still, the highest capture may show it as "not readable". No later pause is spent on getting its regions.
- A peak after the last sample goes unreported if it's below `peak`'s own memory, which is about 4 MiB, or 60 after reading 60,000 regions.
- Under `--programs`, a program that's too brief to be sampled is left out, and a peak after a process's last sample goes to no program. So the mark may be above them all.

### Figures and names that may mislead
- Memory that isn't mapped isn't counted, so 400 MiB that's written to a memfd doesn't show.
- A process that's traced, as by `gdb` or `strace`, loses its regions and counts whole, even under `once`. Under `strace -f`, five processes that share 400 MiB show as 2.0 GiB.
- Two processes can have the very same memory, as under a leak checker, and `peak` has to infer that. They count twice if their regions are hidden, or if one isn't the other's parent when it's first seen. They may also do so if the parent is a forked worker and the child has already had many page faults.
- Pages that the kernel has merged within one process (KSM) count as they do in its resident total.
- The chart, the line "Between captures" and the totals of unstopped processes can be too high if memory falls and rises again between two readings. Under `once`, they can also be too high if another program takes many pages with each fault while the command's faults add nothing, or maps a large file just as a worker swaps its own for a shared one.
- After an exec, the tables put the earlier program's memory under the later one's name.
- Under `--programs`, names are cut to 15 bytes, so programs that begin alike may share a line. A process that renames itself takes its mark along, and one that calls exec just as it's sampled may give the new program's first mark to the old name.
- An input that's mapped, or read with `pread`, stays at "0% through the input" while it's open, with no warning.

### Histories and reports that may be lost
- Different `sh -c` scripts share one history if they end with the path of the `--input` file, so each aims by the other's peak and replaces its run.
- If `--report` names a link to a `--history` that doesn't exist yet, that isn't refused, and the report replaces the history.
- With neither `HOME` nor `XDG_STATE_HOME`, no run is saved unless you give `--history`, and there's no warning.
- A report that can't be written to standard error is lost, and the exit code doesn't show it.

## What's proved, and what's only tested
`stet prove` checks the proofs, and `stet test --scripts` runs the tests. The proofs cover what `peak` does in runs where it doesn't panic, and not how the command reacts. They take the kernel's answers as given, and end where the report's text is handed over to be written.

### These are proved
- **The allowance.** The command is never paused more often than `--pauses` allows. While `peak` waits for a known peak that held, it doesn't choose a sample below 90% of it for the last pause.
- **Resuming.** Each process that a pause stops is then resumed, even if the reading fails, and the pause resumes no other. It only stops a process that it has found running or blocked, and with no tracer. A parent that has stopped itself is only ever sent SIGCONT.
- **If `peak` is killed.** A message goes to the helper that resumes processes before each SIGSTOP. It's only withdrawn after the SIGCONT, or if no stop was sent. No helper ever sends a stop.
- **Writes.** No SIGSTOP is sent unless each of the process's listed threads has just been asked for its call, and none was taken for a write.
- **One moment in each column.** Each capture is one reading, made within one pause. It has each listed process at most once, and only leaves out one that seems to borrow its parent's memory, or to have the very same as another. Its total is the sum of what counts of their regions. Each column is worked out from one whole capture, and its rows add up to that total.
- **Rest.** No capture skips the check that the processes were at rest before and after the reading, and that none came or went. A reading that fails that check is dropped. Every listed thread is asked what it's doing and for its children, and a process isn't at rest while one of them runs. A process that goes unstopped is excused from resting, and one that was told to stop while blocked in the kernel counts as at rest.
- **Shared pages.** Under `once`, a capture is never below its largest process's resident total, and no region counts for more than it has resident. Under `resident`, or with a lone process, every region counts whole.
- **The highest moment.** No capture is lost on the way to the report. The size after "Highest capture" is the total of a single capture, and no other is higher. The tables' first column comes from a capture that high.
- **What was missed.** The mark is the largest of those that were sampled and those that the kernel gave as processes ended, and is never a sum. The command's final mark is always asked for, though a final mark is dropped if it's small enough to be a helper's own memory. If the mark beats the highest capture, the report prints the difference after "Missed", and with no capture that's the whole mark.
- **Each program's peak.** Its figure is a mark that the named process showed in a sample, under that name. No process of that name showed a higher one, unless it seemed to borrow its parent's memory. No figure is a sum, or is above the report's mark. The list only comes if it's asked for, after the whole of the usual report.
- **The history.** A run is only aimed by an earlier one of the same count, and is saved with its own count. The list that's saved keeps every run of the other count.
- **The command's exit and signals.** Once the command has run, the exit code is its own, or 128 plus its signal, unless `peak` itself failed. A signal that `peak` takes from its queue is passed on, unless it's SIGCHLD, or a SIGINT or SIGQUIT that the command is judged to have had from the keyboard. No other signal is passed on.

### These are only tested
The tests use made-up curves, fake processes, models and real commands. Another user's process is only tested with a fake, and system calls only with x86-64 programs.

- They check how well it aims, that a pause comes in time and gives a capture, and the choice of a typical moment. That includes learning that a peak held, and waiting long enough for it.
- They check the reading of /proc, finding the command and its descendants, and leaving out other processes. They also check recognizing a tracer, a write, a child of vfork, two processes with the very same memory, and a parent that has stopped itself.
- They check which processes go unstopped, and that those only keep their regions if their memory held still.
- They check that the helpers get their messages and act on them, and that neither a pause nor the death of `peak` gets the command hung up. They also check job control, and that a job whose shell ends fares as it does without `peak`.
- They check that no page counts twice or is left out, and that the samples don't add memory from different moments, apart from the limits above. The cost of watching is checked by slow/pool.sh, which needs a quiet machine and is run by hand.
- They check getting the orphans' marks, and how small a final mark has to be to be dropped.
- They check which row a region goes in, which programs get a line, and the printing of the report, apart from the two figures that are named above.
- They check reading and writing the history, passing on arguments, variables and streams, which signals are caught or taken for keys, and ending by SIGINT.

It isn't proved that `--programs` changes neither the pauses nor the history, but the option is only read once the run has been saved.
