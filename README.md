# Caught at the Peak

`peak` runs a command, anticipates its brief memory peaks, and pauses it for a few milliseconds to record what the memory consisted of. It shows the processes and regions at the highest captured moment beside a typical moment. It needs Linux 5.14 or later, the usual `timeout` and `setsid` programs, and no privileges.

    stet build -o peak
    mkdir -p tmp && head -c 1000000 /dev/zero > tmp/north.dem
    ./peak --top 3 --input tmp/north.dem python3 examples/terrain.py tmp/north.dem 0

That example frees its peak the instant it's built. Run it twice, since later runs aim by the earlier ones. Here's most of a second report:

    Aimed by an earlier run, at a peak of 453.1 MiB.
    Pauses: 4 of 10 allowed, 12.7 ms in all, and 3.4 ms at the longest.

     453.1 MiB │                                    ▂█
               │                                    ██
               │                                    ██
               │                                   ▇██
               │▂▅▅▅▅▅▅▅▅▅▅▅▅▅▅▅▅▅▅▅▅▅▅▅▅▅▅▅▅▅▅▅▅▅▅███▅▅▅▅▅▅▅▅▅▅▅▅▅▅▅▅▅▅▅▅▅▅
               └──T──────────────────────────────────H────────────────────── 3.27 s

    Highest capture (H): 444.8 MiB at 2.03 s, 60% through the input.
    Typical capture (T): 53.2 MiB at 0.11 s, 1% through the input.
    Kernel's high-water mark: 453.1 MiB, in python3 (2091). Missed: 8.2 MiB (1.8%).

      Highest   Typical      Change  Processes
    444.8 MiB  53.2 MiB  +391.6 MiB  python3 (2091)
    444.8 MiB  53.2 MiB  +391.6 MiB  total

      Highest   Typical      Change  Regions
    432.4 MiB  40.8 MiB  +391.6 MiB  anonymous at 0x7f11bd38d000
      5.1 MiB   5.1 MiB           -  /usr/lib/libpython3.11.so.1.0
      2.9 MiB   2.9 MiB           -  anonymous at 0x7f11d8d85000
      4.4 MiB   4.4 MiB           -  24 others

A `+` on the time axis is another capture.

| Option | Meaning |
|-|-|
| `-n`, `--pauses N` | Pause the command at most N times (10 by default) |
| `--count once`, `--count resident` | Count a page that several processes share once (the default), or in each one's resident total |
| `-i`, `--input FILE` | Follow the command's position in this file, and aim later runs by it |
| `--top N` | List the N largest processes, regions and programs (8 by default) |
| `--programs` | End the report with each program's own peak |
| `-o`, `--report FILE` | Write the report here, and not to standard error |
| `--history FILE` | Keep earlier runs here, and not in `$XDG_STATE_HOME/peak` or `~/.local/state/peak` |
| `--no-history` | Neither use earlier runs nor save this one |

The exit code is the command's, or 128 plus the signal that killed it. It's 127 if the command wasn't found, 126 if it couldn't start, 125 if `peak` itself failed, and 2 for a wrong option.

## Each program's own peak
A script's stages peak at different times, and the tables show only two moments. With `--programs`, the report ends with a line for each program, the largest first. It needs no capture, so it works with `--pauses 0` too.

    python3 (2091) peaked at 413.1 MiB.
    dd (2095) peaked at 201.9 MiB.
    3 others peaked at 31.0 MiB.

A program is a process's name, and a process counts under the name that it had at each sample. The figure is the highest high-water mark that was sampled in any one of its processes, under either count, and the number is the first process to get there. The others, beyond `--top`, get the highest of their figures. Don't add the lines up, since they're from different moments.

## Shared pages
By default a moment's total counts each page once, however many of the command's processes share it. A page that a worker has overwritten is its own, and a process that's "not readable" counts whole. The total is never below the largest process's resident total, so a lone process's figures are the same under either count. The kernel's mark is always one process's resident total.

- **Processes** divides each shared page among its users. The resident totals added up are under "total".
- **Regions** gives one row to what several processes have, as in `9 processes: anonymous at 0x7f3ecb2e1000`, with their overwritten copies.
- **The same region** is a file or shared memory with the same name, or other memory that starts or ends at the same address. So blocks that workers each made at the same address share a row too.
- **Processes with the very same memory** count as one, even if they're traced. A leak checker starts such a process at exit.
- **Programs outside the command** take their share of a page that they use too. But a file's shared pages never count for less than the most that one of the command's processes has of them, and nor do anonymous ones.

With `--count resident`, the resident totals are added up, so a shared page counts in every process. A history keeps each count's runs apart, and one that an earlier version saved has `resident` runs.

## How it aims
It reads each process's resident total from /proc every 10 ms, and every millisecond while memory climbs or a peak is due. A pause is a SIGSTOP to each process, a reading of smaps, and a SIGCONT.

When several processes are counted once, the samples are estimates that err low. They start from a reading of smaps that's made now and then without a pause. From there they follow each process's counters, and learn of overwritten pages, and of files that were mapped or swapped for others, from the machine's own in /proc/vmstat. They also come less often, down to every 20 and 10 ms from 9 processes on. A busy pool of 8 workers that share 300 MiB is slowed by about 2% on 4 cores.

- **A first run** pauses when a climb levels off, and as a precaution each time that memory doubles. One pause goes to a typical moment.
- **A later run on an input of the same size,** or with none, knows the peak's height. It keeps half its pauses for that, and spends them as memory nears it. If that peak held, it waits for memory to get there.
- **A later run on another size of input** keeps them until the command reaches the position where the peak came before.

## Writes, and what a pause can cut short
A stop makes a long write return early, and some programs don't write the rest. So a pause doesn't stop a process that it finds waiting in a write, in any thread, as on a pipe, a socket or a terminal. Nor does it stop that process's children, if their SIGCHLD would interrupt it. Such a process is read as it runs. It keeps its regions if its memory holds still, and is otherwise "not readable".

**Other calls can still be cut short, and the command's output can then change, with no warning. `--pauses 0` avoids that.** They are:
- A write that begins just as the pause does, or that isn't kept waiting while `peak` looks.
- A large read, as from /dev/zero or /dev/urandom, or with `MSG_WAITALL`. So `dd if=/dev/zero of=big bs=500M count=1` may write much less, unless it has `iflag=fullblock`.
- Any other long call that a signal ends early, such as `getrandom`.

## A parent that stops itself
Some parents, such as `script`, stop themselves when they hear that their child was stopped. The rule is: **a parent that stops itself within 250 ms of its child's pause is resumed, unless one of its children is stopped too, or it has none left.** If it leaves its SIGCHLD unread, the 250 ms count from when it reads it.

So a parent that means to stop itself just then is resumed too. Somebody else's stop stays, if Linux shows that it found the parent in some other call, as it usually does on x86. Ctrl-Z and `fg` work as they always do.

## If `peak` is killed
The command is resumed, isn't hung up, and runs to its end. `peak` has some small processes for that, which aren't counted in the report and are gone once the command has ended:

- The **guardian** is told of each stop, and resumes whatever is left stopped, and any parent that then stops itself.
- The **keeper** is the command's parent. Without it, Linux would send SIGHUP to a paused group that the command had made.
- The **anchor** does the same for the job's own group, if a shell started one. It shows as `timeout 0`, with one child. If that shell ends, it has the keeper leave the session, so a background job fares as it would without `peak`.

## Limits
- Under `--count once`, a peak of 100 ms may be seen too late from about 2 GiB resident in one of several processes, or from about 200 processes. A reading without a pause takes up to 30 ms for each GiB of a process, and no sample is taken meanwhile.
- It may be too late from about 1 GiB of resident totals added up, if other programs are rapidly taking, mapping or freeing memory, or /proc/vmstat is hidden. That's only for a peak that's made by overwriting, or by filling shared memory or mapping files, which then has to wait for a reading of every process.
- A pause neither stops nor resumes a process that's being traced, as by `gdb` or `strace`. It counts with its total alone, as "not readable", so its regions are lost. The other processes are paused and read as usual, unless a stop would disturb the traced one, as when it's writing. A tracer that attaches during a pause may still see it, and so may a traced shell with job control, when its child is paused.
- A command may notice a pause. It gets SIGCONT, and a call such as `epoll_wait` may return EINTR. A parent gets SIGCHLD, and may hang if it takes that to mean that a child has ended.
- `script` can miss the end of a command that ends within a few milliseconds of a pause, and then waits for good. That has only been seen on an overloaded machine. `--pauses 0` avoids it.
- Where Linux hides which call a thread is in, as with Yama's `ptrace_scope` at 2 or 3, any process with a sleeping thread is treated as writing. Little is paused then, and only memory that holds still gets its regions.
- The mark may be too low for a very small command. The kernel's final one isn't known unless it's above `peak`'s own memory, which is about 4 MiB, or 60 after reading 60,000 regions. Below that, a peak after the last sample goes unreported.
- Under `--programs`, a program that's too brief to be sampled is left out, and a peak after a process's last sample may be missed. The mark that the kernel gives at the end goes to no program, so it may be above them all.
- Linux cuts a process's name to 15 bytes, so programs that begin alike may share a line. A process that renames itself takes its mark along. One that calls exec starts afresh, though if that's just as it's being sampled, the new program's first mark may go to the old name.
- If the command has made a session of its own, and a launcher there is killed with SIGKILL during a pause, Linux may hang up on a group that it started.
- If `peak` leads a terminal's session, as under `ssh -t`, killing it hangs up the terminal's foreground.
- Linux's /proc doesn't say that two processes have the very same memory, so `peak` infers it by comparing a new child with its parent. They count twice if their regions are hidden, as another user's are, or if one isn't the other's parent when it's first seen. So they may if the parent is itself a forked worker, and the child has already had many page faults by then.
- Pages that the kernel has merged within one process (KSM) count as they do in its resident total.
- A command that moves to a group of its own, as `timeout` does, is stopped if it reads the terminal, as it is in a script. `timeout --foreground` avoids that.
- A job that you stopped, as with Ctrl-Z, stays stopped if `peak` is then killed.

## What's proved, and what's only tested
The proofs cover runs in which `peak` doesn't panic, and take the kernel's answers as given. They end where the report's text is handed over, so writing it out is only tested. They cover what `peak` does, and not how the command reacts to a pause.

**The allowance**
- Proved: the command is never paused more often than `--pauses` allows.

**Resuming**
- Proved: each process that a pause stops is then resumed, even if the reading fails, and the pause resumes no other. A pause only stops a process that it has found running or blocked, and with no tracer.
- Proved: the message to the guardian is sent before each SIGSTOP. It's only withdrawn after the SIGCONT, or if the stop was refused.
- Only tested: that those messages arrive, what the guardian does with them, recognizing a tracer, and that the command isn't hung up when `peak` is killed.
- Proved: a parent that has stopped itself is only ever sent SIGCONT, and the anchor never sends a stop. Recognizing such a parent, and resuming it in time, are only tested.
- Only tested: that a pause gets no group hung up, against a model of Linux's rule, and that a job whose shell ends fares as it does without `peak`.

**Writes**
- Proved: no SIGSTOP is sent unless each of the process's listed threads has just been asked for its call, and none was taken for a write.
- Only tested: which calls are writes, and only with x86-64 programs. So are watching a running thread, and sparing a writer's children.

**One moment in each column**
- Proved: each capture is one reading, made within one pause. It has each listed process at most once, and only leaves out one that seems to borrow its parent's memory, or to have the very same as another. Its total is the sum of what counts of those processes' regions.
- Checked at every pause: all the processes were at rest before and after the reading, and none came or went. Otherwise the reading is dropped, and the report says so. It's proved that no capture skips this check. A process that's traced or can't be stopped, such as another user's, is excused from resting, and one that was told to stop while blocked in the kernel counts as at rest. One that's spared, such as a writer, is excused too. Which are spared, and that their regions are only kept if their memory held still, are only tested.
- Proved: every thread that's listed is asked what it's doing, and for its children. A process isn't at rest while one of them runs.
- Proved: the tables are worked out from one whole capture for each column, and in each table a column's rows add up to that capture's total.
- Only tested: that the chart, the line "Between captures" and the totals of processes that go unstopped don't add memory from different moments. They come from running processes, so they can still be too high if a process's memory falls and rises again between two readings. Under `once`, so can they if another program takes many pages with each fault while the command has faults that add nothing, or maps a large file just as a worker swaps its own file for a shared one.
- Only tested: parsing /proc, walking the tree of processes, recognizing a child of vfork or two processes with the very same memory, which row a region goes in, and printing the tables with their lines of totals.

**Shared pages**
- Proved: under `once`, a capture is never below its largest process's resident total, and no region counts for more than it has resident. Under `resident`, or with a lone process, every region counts whole.
- Only tested: that no page counts twice, and that none is left out, apart from rounding, unless an outside program has it too. That's compared with a model that knows which pages are the same. It doesn't hold for processes that are "not readable", or whose very same memory isn't recognized (see Limits). The samples' estimates and the cost of watching are only tested too, partly by slow/pool.sh, which needs a quiet machine and isn't in the gate.
- Proved: a run's forecast only comes from an earlier run of the same count, and a run is saved with its own. The list that's saved keeps every run of the other count. Reading and writing the file is only tested.

**The highest moment**
- Proved: no capture is lost on the way to the report. The size that's printed after "Highest capture" is the total of a single capture, and no other is higher. The tables' first column is worked out from a capture that high.

**What was missed**
- Proved: the high-water mark is the largest of those that were sampled and those that the kernel gave as processes ended. It's never a sum. The command's final mark is always asked for, but a final mark is dropped if it's small enough to be the keeper's own memory.
- Proved: if it beats the highest capture, the report prints exactly the difference after "Missed", rounded as any size is. With no capture, that's the whole mark.
- Only tested: reading a mark from /proc, how small a final mark has to be to be dropped, getting the orphans' marks, and leaving out children that aren't the command's. So are printing the mark itself and the percentage, and that no miss is printed when there's none.

**Each program's peak**
- Proved: a program's figure is a mark that the process named with it showed in a sample, under that name. No process of that name showed a higher one, unless it seemed to borrow its parent's memory. No figure is above the kernel's mark in the same report.
- Proved: no line is given a sum, even the line for the others. The list only comes if it's asked for, and is added after the whole of the usual report.
- Only tested: that each line prints its own program's name, ID and figure, and that the others get their highest. So are ties, which programs get a line, and leaving out the helpers and children of vfork.
- Not proved: that asking changes neither the pauses nor the history. The figures are kept on every run, and the option is only read once the run has been saved.

**The command's own behavior**
- Proved: once the command has run, the exit code is its own, or 128 plus its signal, unless `peak` itself failed. A signal that `peak` takes from its queue during the run is passed on, unless it's SIGCHLD, or a SIGINT or SIGQUIT that the command is judged to have had from the keyboard. No other signal is passed on.
- Only tested: finding the command's process under the keeper, job control, which signals are caught, that judgment, ending by SIGINT, and passing on arguments, variables and streams.

**The last pause**

Say that an earlier run on an input of this size held its peak. The last pause is then kept for that peak, until a capture has reached 90% of it, its time is past, or this run has gone a tenth higher.
- Proved: while `peak` is waiting for such a peak, it doesn't choose a sample below 90% of it for the last pause.
- Only tested: learning that a peak held and when it's due, not giving up the wait too soon, and that the pause is then taken in time. With thousands of threads, it may come too late (see REVIEWS.md).

How well it aims otherwise, the choice of a typical moment, and the rest of the history are only tested, with made-up curves, fake processes and real commands. So is that a pause gives a capture at all. Another user's process is only tested with a fake.
