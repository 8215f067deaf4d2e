# Reviews

## 2027-01-09, at e41df0c
I tried the built tool on odd arguments, variables, process names, streams and limits; on linked, damaged and shared histories and reports; on signals, and killing `peak` in a pause; on 18 patterns of sharing memory, each with a first and a later run; on 1,000 processes and up to 20,000 threads; on `peak` inside itself; and on shells, `make`, `gdb`, `strace`, `perf`, `valgrind` and `script`. I found no bug in `--programs`, and no panic. I didn't try another user's processes, KSM or hugetlb pages.

### Bugs, worst first
**1. A pause can cut the command's output short, with exit code 0 and no warning.**

    peak --no-history dd if=/dev/zero of=big bs=500M count=1
    peak --no-history python3 -u -c 'print("x" * 1000000)' | (sleep 1; wc -c)

- Right: `big` has 524,288,000 bytes, and `wc` prints 1000001, as both do with `--pauses 0`. Rule 6 gives the command its own input and output. README.md warns of SIGCONT and EINTR, but not of lost data.
- Seen: `big` had about 66,000,000 bytes, and `wc` printed 65537, each in 3 runs of 3. `PYTHONUNBUFFERED=1` does the same as `-u`.

**2. A pause leaves `script` stopped for good, so the job hangs.**

    peak --no-history script -qec 'sleep 1; echo done' log < /dev/null

- Right: it prints `done` and ends after a second, as it does with `--pauses 0`. Rule 7 says that no pause leaves the command stopped.
- Seen: after 5 seconds, `script` (util-linux 2.38.1) was in state T, nothing had been printed, and `peak` was still waiting, in 3 runs of 3. It went on once I sent it SIGCONT by hand. It also hangs as one stage of `sh -c`. Nothing was being traced.

**3. Two processes that have the very same memory are counted twice under `--count once`.** Build this with `gcc vm.c -o vm`, and run `peak --no-history ./vm`.

    #define _GNU_SOURCE
    #include <sched.h>
    #include <stdlib.h>
    #include <string.h>
    #include <sys/wait.h>
    #include <unistd.h>
    char *grid, stack[65536];
    int nap(void *unused) { return sleep(1); }
    int main(void) {
      grid = memset(malloc(300 << 20), 1, 300 << 20);
      clone(nap, stack + sizeof stack, CLONE_VM | SIGCHLD, 0);
      wait(0);
    }

- Right: about 301 MiB. Both processes can be read, so rule 9 applies.
- Seen: `Highest capture (H): 601.2 MiB`, in 3 runs of 3.
- A user meets this with `gcc -fsanitize=address`, whose leak check at exit starts such a process. A program that kept 5,000,000 blocks of 64 bytes, and never went above 520.3 MiB, got a highest capture of 1.0 GiB, at its exit. There, one of the two is shown as "not readable".

**4. With a few thousand idle threads, a later run wastes its last pause.** Run `peak --history h python3 threads.py`, and then the same with `-n 1`.

    import threading, time
    for _ in range(3000): threading.Thread(target=time.sleep, args=(99,), daemon=True).start()
    time.sleep(1.5); mesh = b'm' * (400 << 20); time.sleep(0.1); del mesh; time.sleep(0.7)

- Right: a capture near the known peak of 460 MiB, which holds for 100 ms (rule 8). README.md's limits are on many processes and on large ones, and this is one process of moderate size.
- Seen: about 60 MiB was captured, in 5 runs of 5, with the miss reported. Each pause took 270 to 460 ms. A like program in C was missed in 0 runs of 5 with 1,000 threads, 3 with 2,000 and 5 with 3,000. With 20,000, no pause gave a reading.

**5. A link to a history that doesn't exist yet gets past the check for one file.**

    ln -s h link; peak --history h --report link true

- Right: exit code 2, since NOTES.md says that the two can't name the same file.
- Seen: exit code 0 with no warning, and `h` held the report in place of the run that was saved.

### Gaps for the owner to decide
These are documented or may be deliberate, but could hurt a user.
- **A traced shell with job control goes on before its stage has ended.** At a terminal, `peak strace -o /dev/null bash -mc 'sleep 1; echo rc $?'` prints `Stopped` and `rc 147`, and exits with 0. So it does under `gdb`. README.md only says that the shell may see the pause.
- **A traced pool is counted several times over, even under `once`.** Under `strace -f`, five processes that share 400 MiB got a highest capture of 2.0 GiB.
- **A stop that somebody else sends during a pause is undone.** I saw that with 1,000 threads, where a pause lasts about 100 ms.
- **`--report` replaces the file that the command's output goes to.** After `peak -o log seq 2 >> log`, the log had only the report. `-o /dev/stdout` keeps everything.
- **Memory that isn't mapped isn't counted, and README.md doesn't say so.** A program that wrote 400 MiB to a memfd was reported at 2.1 MiB, with nothing missed.
- **A mapped input that stays open is reported as "0% through the input"**, with no warning, even once it has all been read. Python's `mmap` does that.
- **The command doesn't inherit blocked signals.** It starts with none blocked. NOTES.md lists other such differences, but not this one.

## 2027-01-09, second review, at 7767c90
I looked where the first didn't: at 45 random pools of workers that allocate, overwrite, map and free (with huge pages too), against the kernel's own totals; at later runs of Node, Java, `multiprocessing` and `xz`; at which runs share a history; at processes that end during a pause; at parents that handle SIGCHLD; at inputs of 1 byte to 10 TiB, full and foreign histories, 100,000 arguments and 20,000 orphans; and at ignored and real-time signals, and a standard error that's full or non-blocking. I found no panic, and no capture with a wrong total. I didn't try another user's processes, KSM or hugetlb pages either. The code hasn't changed, so bugs 1 to 5 are still open.

### Bugs, worst first
**6. A pause can kill a worker with SIGHUP, and the exit code is still 0.** The command has a session of its own, and a launcher ends just as its worker, in another group, reaches a peak. Run `peak --no-history sh -c 'python3 launch.py | cat'`.

    import os, time
    os.setsid()
    ready, tell = os.pipe()
    if os.fork() == 0:
        os.setpgid(0, 0); time.sleep(0.5); mesh = b'm' * (1500 << 20)
        os.write(tell, b'.'); time.sleep(0.5); print('finished', flush=True)
    else:
        index = b'i' * (300 << 20); os.read(ready, 1)
    os._exit(0)

- Right: it prints `finished`, as it did in 40 runs of 40 with `--pauses 0`. Rule 7 says that no pause ends the command.
- Seen: nothing was printed in 25 runs of 40. In the report that I read, the only sign was that one pause "gave no reading". With a handler added, the worker got SIGHUP in 19 runs of 30. Nobody killed `peak`. It depends on timing, and a launcher of 200 or 600 MiB did it less often.

**7. Under `once`, the report can give a peak that never happened, and later runs aim at it.** Workers go from mapping their own files to one that they share. Make the files with `for n in 0 1 2 3 4; do head -c 200M /dev/urandom > tile$n; done`. Run `peak --history h python3 tiles.py`, and then the same with `-n 1`.

    import mmap, os, time
    def read(name):
        with open(name, 'rb') as f: m = mmap.mmap(f.fileno(), 0, prot=mmap.PROT_READ)
        m[::4096]
        return m
    base = read('tile0')
    for n in 1, 2, 3, 4:
        if os.fork() == 0:
            for _ in range(3):
                tile = read(f'tile{n}'); time.sleep(0.7); del tile
                tile = read('tile0'); mesh = b'm' * (100 << 20); time.sleep(0.3); del mesh, tile
            os._exit(0)
    for n in range(4): os.wait()

- Right: no figure above about 1017 MiB, since each worker adds either its tile or its mesh to the base, and never both (rule 3). README.md says that the samples err low, and its two exceptions don't apply: the machine was quiet, and it also happened with memory holding still. The later run should capture that peak, which holds for 700 ms, three times (rule 8).
- Seen: `Between captures, the processes together reached about 1.2 GiB`, or 1.3, in 10 first runs of 10. Every later run aimed at that. Five of them spent their pause at 314 to 541 MiB, and two captured nothing. With a like program in C, whose peak was 802 MiB, one chart showed 1.2 GiB for a whole second in which the processes held 602 MiB, and at least six pauses were spent there.

**8. A pause hangs a parent that takes SIGCHLD to mean that a child has ended.**

    peak --no-history perl -e '$SIG{CHLD} = sub { wait }; open F, "|wc -l"; sleep 1; print F "x\n"; close F'

- Right: it prints `1` and ends after a second, as it does with `--pauses 0`. README.md warns of SIGCONT and EINTR, but not of SIGCHLD.
- Seen: nothing had been printed after 5 seconds, in 3 runs of 3. Unlike in bug 2, nothing is left stopped: `perl` was in `wait`, and `wc` was reading its pipe.

**9. Different scripts share one history if they end with the input's path.** With 3 MB of random bytes in maps/north.dem, and the default history:

    peak -i maps/north.dem sh -c 'xz -9 -T1 > /dev/null < maps/north.dem'
    peak -n 1 -i maps/north.dem sh -c 'bzip2 > /dev/null < maps/north.dem'
    peak -n 1 -i maps/north.dem sh -c 'xz -9 -T1 > /dev/null < maps/north.dem'

- Right: the second has no earlier run, and the third aims at 92 MiB. NOTES.md has runs share a history only if their words are the same, apart from those named after the input, and a whole script isn't such a name. Kept apart, they captured 8 MiB and 90 MiB.
- Seen: `bzip2` was `Aimed by an earlier run, at a peak of 92.5 MiB`, and its run replaced that of `xz`, which was then aimed at 8.2 MiB. Both said `Nothing was captured`, in 3 tries of 3.

### Gaps for the owner to decide
- **A report that can't be written to standard error is lost, with exit code 0.** I saw that with `2> /dev/full`. One that can't be saved with `--report` gives 125.
- **After an exec, the tables put the earlier program's memory under the later one's name.** A `python3` of 113 MiB that became `perl` was shown as `perl (14961)` in the Typical column, while `--programs` named both.
- **An input that's read with `pread` stays at "0% through the input"**, with no warning, as a mapped one does. `sqlite3` does that.
- **With neither `HOME` nor `XDG_STATE_HOME`, no run is saved, and there's no warning.**
