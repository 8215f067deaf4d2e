# Notes

## Open questions
- **What is "the memory" of several processes?** The spec doesn't say. It's taken to be their resident memory (RSS), added up, because that's cheap to read and is what the kernel's high-water mark counts. A page that two processes share then counts twice, so the report also gives the total that counts it once (PSS).
- **Which high-water mark?** The kernel keeps one for each process, and none for a command without a control group. The largest of them is used, and they're never added. So with several processes, what's reported as missed is the least that was missed.
- **Must the command survive if `peak` is killed during a pause, at an interactive shell?** There `peak` leads a job, and Linux sends SIGHUP and SIGCONT to a stopped job that loses its leader. The command is resumed, but ends unless it ignores SIGHUP, as with `peak nohup COMMAND`. Preventing that would take a second process as the command's parent, and hasn't been done.
- **May a pause disturb the command?** It can notice one, as it can Ctrl-Z and `fg`: it gets SIGCONT, and a call such as `epoll_wait` may return EINTR. A debugger inside the command sees the SIGSTOP, so `peak gdb -batch -ex run JOB` ends the job at the first pause. `strace` is unharmed. The alternative is never to stop a traced process, which would leave only its total.
- **Should a signal be lost, or arrive twice, when `peak` can't tell who sent it?** While `peak` and the command are both in a terminal's foreground, SIGINT and SIGQUIT are taken for keys and aren't passed on, so `kill -INT` of `peak` alone does nothing there. Any other signal is always passed on, so one that's sent to the whole job reaches the first process twice.
- **Is the inode number enough to recognize the input?** A file on another disk that has the same number is taken for it, which gives a wrong position and a worse aim. That's likeliest in /dev/shm, whose numbers are small. Comparing disks too would need `peak` to be allowed to read any file.
- **Is a mark that's too low acceptable for a small command?** The mark at the command's end isn't known unless it's above `peak`'s own, which is 2 or 3 MiB, or about 60 MiB after reading 60,000 regions. Below that, a peak after the last sample goes unreported, and a command of a millisecond shows a mark of a few KiB.

## Rules that must always hold
1. My command is never paused more often than I allowed.
2. Every pause ends in a resume, and a process that somebody else stopped stays stopped.
3. Each column of the report is one moment. Peaks from different moments are never added and presented as one.
4. The moment shown as the highest is the highest that was captured.
5. If the kernel's high-water mark beats the capture, I'm told by how much.
6. My command gets its own arguments, input and output, and I get its exit status.

## Other rules
- A pause that gives no reading still counts against the allowance. It's given up if the processes haven't stopped within half a second, plus a millisecond for each.
- If somebody else stops the command during a pause, that pause's resume undoes their stop.
- A process that can't be stopped or read, such as another user's, counts with its total alone, as "not readable".
- A process that's blocked in the kernel counts as at rest 50 ms after it was told to stop.
- A first run keeps its last pause for a crest that beats its best capture by half, so it may end with that pause unspent and a miss reported.
- "Typical" means at rest and within 15% (or 512 KiB) of the usual level, which is the median by time. If no capture is, the nearest is shown as "Other".
- Times in the report leave out the pauses.
- The chart and "Between captures" come from samples of running processes. Where there are several, each is read twice and counts with the lesser amount. The mark at the command's end has no time, so it's reported but not drawn.
- A child of vfork isn't counted until it calls exec. Samples also leave out a child of fork while it runs for its first 10 ms of CPU time, or while its parent is blocked and has much the same memory.
- Watching ends when the command's first process does. Orphans are followed until then, and are left running.
- A child that `peak` inherits, as with `job & exec peak COMMAND`, isn't the command's, and nor is its mark. An orphan that it leaves during the run can't be told from the command's.
- A signal that would end `peak`, such as SIGTERM or SIGUSR1, is passed to the command's first process, and the report still follows. SIGKILL, SIGXCPU and the signals for faults, such as SIGABRT, aren't. Ctrl-C and Ctrl-\ reach the command once, even if it has left `peak`'s group.
- A script with no `#!` line isn't run, and the exit code is 126.
- The command runs on if `peak` is killed, apart from the open question above. It doesn't get variables whose names begin with `STET_`, and SIGPIPE isn't ignored in it even if it was in `peak`'s caller.
- The input is recognized by its inode number, among the descriptors that are open to read. Its position is the furthest offset, and 100% once it has been closed. A file that's only mapped has no position to follow, and then later runs go by time and height.
- Runs share a history if they have the same working folder and words, apart from words that are named after the `--input` file. It keeps the latest run for each of 8 input sizes. Sizes within 1% count as the same when aiming. Runs with an input and runs with none, or an empty one, don't aim each other.
- A run that fails is saved only if there was no earlier one, or it reached 90% of the expected peak.
- A history that can't be read or saved gives a warning, is left as it is, and doesn't change the exit code.
- A report that can't be saved goes to standard error, and the exit code is 125.
- No two of `--input`, `--report` and `--history` can name the same file.
