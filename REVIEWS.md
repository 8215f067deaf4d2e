# Reviews

## 2027-01-09, at e41df0c
I tried the built tool on odd arguments, variables, process names, streams and limits; on linked, damaged and shared histories and reports; on signals, and killing `peak` in a pause; on 18 patterns of sharing memory, each with a first and a later run; on 1,000 processes and up to 20,000 threads; on `peak` inside itself; and on shells, `make`, `gdb`, `strace`, `perf`, `valgrind` and `script`. I found no bug in `--programs`, and no panic. I didn't try another user's processes, KSM or hugetlb pages.

### Bugs, worst first
**1. A pause can cut the command's output short, with exit code 0 and no warning.**

    peak --no-history dd if=/dev/zero of=big bs=500M count=1
    peak --no-history python3 -u -c 'print("x" * 1000000)' | (sleep 1; wc -c)

- Right: `big` has 524,288,000 bytes, and `wc` prints 1000001, as both do with `--pauses 0`. Rule 6 gives the command its own input and output. README.md warns of SIGCONT and EINTR, but not of lost data.
- Seen: `big` had about 66,000,000 bytes, and `wc` printed 65537, each in 3 runs of 3. `PYTHONUNBUFFERED=1` does the same as `-u`.

**2. A pause leaves `script` stopped for good, so the job hangs.**

    peak --no-history script -qec 'sleep 1; echo done' log < /dev/null

- Right: it prints `done` and ends after a second, as it does with `--pauses 0`. Rule 7 says that no pause leaves the command stopped.
- Seen: after 5 seconds, `script` (util-linux 2.38.1) was in state T, nothing had been printed, and `peak` was still waiting, in 3 runs of 3. It went on once I sent it SIGCONT by hand. It also hangs as one stage of `sh -c`. Nothing was being traced.

**3. Two processes that have the very same memory are counted twice under `--count once`.** Build this with `gcc vm.c -o vm`, and run `peak --no-history ./vm`.

    #define _GNU_SOURCE
    #include <sched.h>
    #include <stdlib.h>
    #include <string.h>
    #include <sys/wait.h>
    #include <unistd.h>
    char *grid, stack[65536];
    int nap(void *unused) { return sleep(1); }
    int main(void) {
      grid = memset(malloc(300 << 20), 1, 300 << 20);
      clone(nap, stack + sizeof stack, CLONE_VM | SIGCHLD, 0);
      wait(0);
    }

- Right: about 301 MiB. Both processes can be read, so rule 9 applies.
- Seen: `Highest capture (H): 601.2 MiB`, in 3 runs of 3.
- A user meets this with `gcc -fsanitize=address`, whose leak check at exit starts such a process. A program that kept 5,000,000 blocks of 64 bytes, and never went above 520.3 MiB, got a highest capture of 1.0 GiB, at its exit. There, one of the two is shown as "not readable".

**4. With a few thousand idle threads, a later run wastes its last pause.** Run `peak --history h python3 threads.py`, and then the same with `-n 1`.

    import threading, time
    for _ in range(3000): threading.Thread(target=time.sleep, args=(99,), daemon=True).start()
    time.sleep(1.5); mesh = b'm' * (400 << 20); time.sleep(0.1); del mesh; time.sleep(0.7)

- Right: a capture near the known peak of 460 MiB, which holds for 100 ms (rule 8). README.md's limits are on many processes and on large ones, and this is one process of moderate size.
- Seen: about 60 MiB was captured, in 5 runs of 5, with the miss reported. Each pause took 270 to 460 ms. A like program in C was missed in 0 runs of 5 with 1,000 threads, 3 with 2,000 and 5 with 3,000. With 20,000, no pause gave a reading.

**5. A link to a history that doesn't exist yet gets past the check for one file.**

    ln -s h link; peak --history h --report link true

- Right: exit code 2, since NOTES.md says that the two can't name the same file.
- Seen: exit code 0 with no warning, and `h` held the report in place of the run that was saved.

### Gaps for the owner to decide
These are documented or may be deliberate, but could hurt a user.
- **A traced shell with job control goes on before its stage has ended.** At a terminal, `peak strace -o /dev/null bash -mc 'sleep 1; echo rc $?'` prints `Stopped` and `rc 147`, and exits with 0. So it does under `gdb`. README.md only says that the shell may see the pause.
- **A traced pool is counted several times over, even under `once`.** Under `strace -f`, five processes that share 400 MiB got a highest capture of 2.0 GiB.
- **A stop that somebody else sends during a pause is undone.** I saw that with 1,000 threads, where a pause lasts about 100 ms.
- **`--report` replaces the file that the command's output goes to.** After `peak -o log seq 2 >> log`, the log had only the report. `-o /dev/stdout` keeps everything.
- **Memory that isn't mapped isn't counted, and README.md doesn't say so.** A program that wrote 400 MiB to a memfd was reported at 2.1 MiB, with nothing missed.
- **A mapped input that stays open is reported as "0% through the input"**, with no warning, even once it has all been read. Python's `mmap` does that.
- **The command doesn't inherit blocked signals.** It starts with none blocked. NOTES.md lists other such differences, but not this one.
