# Caught at the Peak

`peak` runs a command, anticipates its brief memory peaks, and pauses it for a few milliseconds to record what the memory consisted of. It shows the processes and regions at the highest captured moment beside a typical moment. It needs Linux 5.14 or later, and no privileges.

    stet build -o peak
    mkdir -p tmp && head -c 1000000 /dev/zero > tmp/north.dem
    ./peak --top 3 --input tmp/north.dem python3 examples/terrain.py tmp/north.dem 0

That example frees its peak the instant it's built. Run it twice, since later runs aim by the earlier ones. Here's most of a second report:

    Aimed by an earlier run, at a peak of 453.1 MiB.
    Pauses: 4 of 10 allowed, 12.7 ms in all, and 3.4 ms at the longest.

     453.1 MiB │                                    ▂█
               │                                    ██
               │                                    ██
               │                                   ▇██
               │▂▅▅▅▅▅▅▅▅▅▅▅▅▅▅▅▅▅▅▅▅▅▅▅▅▅▅▅▅▅▅▅▅▅▅███▅▅▅▅▅▅▅▅▅▅▅▅▅▅▅▅▅▅▅▅▅▅
               └──T──────────────────────────────────H────────────────────── 3.27 s

    Highest capture (H): 444.8 MiB at 2.03 s, 60% through the input.
    Typical capture (T): 53.2 MiB at 0.11 s, 1% through the input.
    Kernel's high-water mark: 453.1 MiB, in python3 (2091). Missed: 8.2 MiB (1.8%).

      Highest   Typical      Change  Processes
    444.8 MiB  53.2 MiB  +391.6 MiB  python3 (2091)
    444.8 MiB  53.2 MiB  +391.6 MiB  total

      Highest   Typical      Change  Regions
    432.4 MiB  40.8 MiB  +391.6 MiB  anonymous at 0x7f11bd38d000
      5.1 MiB   5.1 MiB           -  /usr/lib/libpython3.11.so.1.0
      2.9 MiB   2.9 MiB           -  anonymous at 0x7f11d8d85000
      4.4 MiB   4.4 MiB           -  24 others

A `+` on the time axis is another capture.

| Option | Meaning |
|-|-|
| `-n`, `--pauses N` | Pause the command at most N times (10 by default) |
| `-i`, `--input FILE` | Follow the command's position in this file, and aim later runs by it |
| `--top N` | List the N largest processes and regions (8 by default) |
| `-o`, `--report FILE` | Write the report here, and not to standard error |
| `--history FILE` | Keep earlier runs here, and not in `$XDG_STATE_HOME/peak` or `~/.local/state/peak` |
| `--no-history` | Neither use earlier runs nor save this one |

The exit code is the command's, or 128 plus the signal that killed it. It's 127 if the command wasn't found, 126 if it couldn't start, 125 if `peak` itself failed, and 2 for a wrong option.

## How it aims
It reads each process's resident total from /proc every 10 ms, and every millisecond while memory climbs or a peak is due. A pause is a SIGSTOP to each process, a reading of smaps, and a SIGCONT.

- **A first run** pauses when a climb levels off, and as a precaution each time that memory doubles. One pause goes to a typical moment.
- **A later run on an input of the same size,** or with none, knows the peak's height. It keeps half its pauses for that, and spends them as memory nears it.
- **A later run on another size of input** keeps them until the command reaches the position where the peak came before.

## What's proved, and what's only tested
Proved:
- The command is never paused more often than `--pauses` allows.
- Each process that a pause stops is then sent a resume, even if the reading fails, and no other is. Sending the signals themselves is only tested.
- The capture that's picked as the highest is a single capture, and no other is higher.
- The high-water mark is the largest of those that were read, and never a sum. If it beats the highest capture, the amount missed is exactly the difference. Reading the marks, adding up a capture and printing these numbers are only tested.

Checked at every pause: all the processes were at rest before and after the reading, and none came or went. Otherwise the reading is dropped, and the report says so.

Only tested, with made-up curves, fake processes and real commands: how well it aims, finding the processes, that each column adds up to its own moment, the history, and passing on arguments, streams, signals and the exit status. So is the guardian, a second process that resumes the command if `peak` is killed during a pause.
