# Notes

## Rules that must always hold
1. My command is never paused more often than I allowed.
2. Every pause ends in a resume, and a process that somebody else stopped stays stopped.
3. Each column of the report is one moment. Memory from different moments is never added and shown as one peak.
4. The moment shown as the highest is the highest that was captured.
5. If the kernel's high-water mark beats the capture, I'm told by how much.
6. My command gets its own arguments, input and output, and I get its exit status.
7. Running under `peak` neither gets my command hung up nor leaves it stopped, where it would have finished without. Nor does the death of `peak` end it. The exception is a command that moves to a group of its own and then reads the terminal: `peak timeout 9 cat` is stopped, as it is in a script.
8. A later run doesn't waste its last pause far below a peak that it knows, and that holds for 100 ms.
9. Under `--count once`, a capture never counts a page twice among the processes that it can read, and is never below its largest process's resident total. Where a process maps a page twice, the second wins.
10. Runs with different counts never aim each other.
11. No program's figure is above the kernel's high-water mark in the same report.
12. Asking for the list of programs changes nothing else: not the pauses, the history, the rest of the report or the exit code.
13. A pause never cuts short a write that it finds waiting, in any thread.

## Other rules
These are the ones that neither SPEC.md nor README.md gives.

### Totals and the report
- The pauses, the choice of captures, the usual level, the chart and the aim all go by the total that `--count` chooses. Under `once`, sharing, a fork or an exit is no climb, and overwriting inherited pages is one. Under `once`, the resident totals added up are given beside it, and under `resident`, the total that divides shared pages among their users (PSS).
- Under `once`, a page that a worker has overwritten is its own. Programs outside the command take their share of a page that they use too. But a file's shared pages never count for less than the most that one of the command's processes has of them, and nor do anonymous ones.
- The chart and "Between captures" come from samples. Under `once`, they may fall short of a capture at the same moment, and may dip while workers swap mapped files. The mark at the command's end has no time, so it's reported but not drawn.
- Where several processes are running as they're read, in a sample or unstopped in a pause, each is read twice and counts with the lesser amount.
- With several processes, what's reported as missed is the least that was missed, since the mark is one process's. "That process peaked at another moment" compares resident totals too.
- "Typical" means at rest and within 15% (or 512 KiB) of the usual level, which is the median by time. If no capture is, the nearest is shown as "Other".
- Times in the report leave out the pauses.
- Under `once`, a region that several processes have is one row, with their overwritten copies, and its label gives the larger number of them from the two columns. The same region is a file or shared memory with the same name, or other memory that starts or ends at the same address, even if workers each made their own there.
- In the list of programs, a process counts under the name that it had at each sample, and starts afresh at exec. A line names the first process to reach its figure, and those beyond `--top` get one line with the highest of theirs.
- That list goes by bytes and then by name, so two figures that are printed alike may not be a tie. Within one sample, a parent gets to a mark before its children. A mark of 0, which a program may show as it starts, is left out.

### Which processes count
- Watching ends when the command's first process does. Orphans are followed until then, and are left running.
- A child that `peak` inherits, as with `job & exec peak COMMAND`, isn't the command's, and nor is its mark. An orphan that it leaves during the run can't be told from the command's.
- A child of vfork isn't counted until it calls exec. Samples and the list of programs also leave out a child of fork while it runs for its first 10 ms of CPU time, or while its parent is blocked and has much the same memory. So does a capture, if the parent goes unstopped.
- Under `once`, processes that have the very same memory count as one, even if they're traced, and are named after the one that had it first. If only some of them are traced or spared, it keeps its regions if it holds still. `--programs` still lists each.
- A process that can't be stopped or read, such as another user's, or that has any traced thread, counts with its whole resident total, as "not readable". A traced one's children are paused as usual, unless they're spared.

### Pauses
- A pause that gives no reading still counts against the allowance, and the report says so. It's given up if the processes haven't stopped within half a second, plus a millisecond for each. One that's blocked in the kernel counts as at rest 50 ms after it was told to stop.
- A parent that stops itself within 250 ms of its child's pause, as `script` does, is resumed, unless one of its children is stopped too, or it has none left. If it leaves its SIGCHLD unread, the 250 ms count from when it reads it. Somebody else's stop stays, if Linux shows that it found the parent in some other call, as it usually does on x86. Ctrl-Z and `fg` work as they always do.
- A running thread is watched for up to 25 ms before its process is stopped, until it waits or is clearly doing something other than a write.
- Besides a writer, these are spared, which means that they go unstopped but may be read:
  - A parent that reads its SIGCHLD, as `script` does, while it's stopped or in a timed sleep.
  - The children of a spared process that catches or blocks SIGCHLD, and those of a traced process that's writing or that reads its SIGCHLD.
  - A group outside the keeper's session, if the parent that ties it to its session goes unstopped. Otherwise such a group is only stopped once that parent is at rest, and a pause waits for one that's ending.
- A spared process keeps its regions if its totals and page faults are the same before and after the reading, which is tried for 25 ms. If it moves on from its write meanwhile, it's stopped after all.
- A first run keeps its last pause for a crest that beats its best capture by half, so it may end with that pause unspent and a miss reported.
- If an earlier run on an input of this size held its peak, the last pause is kept for that peak. The wait ends when a capture has reached 90% of it, when this run has gone a tenth higher, or when it's past the peak's position and has taken a quarter longer than the peak took to come, plus 250 ms. A history from a version that didn't record how long the peak held aims less surely, for one run.
- Under `once`, samples come less often for several processes, down to every 20 ms from 9 on, or every 10 ms while memory climbs or a peak is due. Watching a busy pool of 8 workers that share 300 MiB slows it by 5% at most, apart from the pauses, and rule 8 holds at that size for a peak that's made by overwriting.

### Starting, signals and jobs
- A script with no `#!` line isn't run, and the exit code is 126.
- The command doesn't get variables whose names begin with `STET_`, and SIGPIPE isn't ignored in it even if it was in `peak`'s caller.
- A signal that would end `peak`, such as SIGTERM or SIGUSR1, is passed to the command's first process, and the report still follows. SIGKILL, SIGXCPU and the signals for faults, such as SIGABRT, aren't. One that's sent to the whole job may reach the first process twice.
- Ctrl-C and Ctrl-\ reach the command once, even if it has left `peak`'s group. While both are in a terminal's foreground, SIGINT and SIGQUIT are taken for those keys and aren't passed on, so `kill -INT` of `peak` alone does nothing there.
- If `peak` is killed in a pause, the command is resumed within 300 ms, and usually at once. So is a parent that then stops itself.
- The command's parent is a helper, the keeper, so a signal to its `$PPID` doesn't reach `peak`. If the keeper or the anchor (`timeout 0`) is killed, the run goes on, but may be hung up if `peak` is then killed in a pause.
- When a job's shell ends, reading the terminal fails, as it does without `peak`. If any of the job's group, or the first process's, is stopped just then, that group is resumed. A job that was already stopped is hung up, unless reading the terminal or SIGSTOP stopped it within the last 250 ms.

### Files
- The input is recognized by its inode number, among the descriptors that are open to read, so a file on another disk with that number is taken for it. Its position is the furthest offset, and 100% once it has been closed. If there's no position to follow, later runs go by time and height.
- Runs share a history if they have the same working folder and words, apart from words that are named after the `--input` file. For each count, it keeps the latest run for each of 8 input sizes, and a run that was saved with no count is a `resident` one. Sizes within 1% count as the same when aiming. Runs with an input and runs with none, or an empty one, don't aim each other.
- A run that fails is saved only if there was no earlier one of its count, or it reached 90% of the expected peak.
- A history that can't be read or saved gives a warning, is left as it is, and doesn't change the exit code.
- A report that can't be saved goes to standard error, and the exit code is 125.
- No two of `--input`, `--report` and `--history` can name the same file.
