#!/bin/sh
# Two processes that have the very same memory count once, unless --count resident is given.
set -eu
. "$(dirname "$0")/helpers.sh"

cat > twin.py <<'PYTHON'
import ctypes, os
libc = ctypes.CDLL(None)
grid = b"g" * (300 << 20)
stack = ctypes.create_string_buffer(65536)
CLONE_VM, SIGCHLD = 0x100, 17
libc.clone(libc.sleep, ctypes.c_void_p(ctypes.addressof(stack) + 65536), CLONE_VM | SIGCHLD, ctypes.c_void_p(1))
os.wait()
print("done")
PYTHON

# expect_total LOW HIGH ARGUMENT...: on a busy machine, each stall on the way up takes a pause.
expect_total() {
  low=$1 high=$2
  shift 2
  expect_exit 0 "$PROGRAM" --no-history --pauses 30 "$@"
  expect_size err '^Highest capture' "$low" "$high"
  expect_no_size_above err "$high"
}

expect_total 300 335 python3 twin.py
expect_total 600 660 --count resident python3 twin.py

if ! cc --version > /dev/null; then
  echo "the rest needs a C compiler" > "$SKIP_FILE"
  exit 0
fi

# family STEP...: each step is done by every process that the steps before it have left.
cat > family.c <<'C'
#define _GNU_SOURCE
#include <sched.h>
#include <signal.h>
#include <stdlib.h>
#include <string.h>
#include <sys/mman.h>
#include <sys/ptrace.h>
#include <sys/wait.h>
#include <time.h>
#include <unistd.h>

enum { block = 40 << 20, stack = 1 << 16 };
char *grid;

char *take(int size, int advice) {
  char *taken = mmap(0, size, PROT_READ | PROT_WRITE, MAP_PRIVATE | MAP_ANONYMOUS, -1, 0);
  madvise(taken, size, advice);
  return memset(taken, 1, size);
}

int rest(void *unused) { return usleep(700000); }
int grow(void *unused) { take(block, MADV_NOHUGEPAGE); return rest(0); }
int trace(void *unused) { ptrace(PTRACE_ATTACH, getppid(), 0, 0); rest(0); return ptrace(PTRACE_DETACH, getppid(), 0, 0); }
int churn(void *unused) {
  for (int round = 0; round < 3000; round++) munmap(take(1 << 18, MADV_NORMAL), 1 << 18);
  return rest(0);
}

int start(int (*work)(void *)) { return clone(work, take(stack, MADV_NORMAL) + stack, CLONE_VM | SIGCHLD, 0); }
int nest(void *unused) { start(rest); return rest(0); }
int leave(void *unused) {
  usleep(200000);
  return execlp("python3", "python3", "-c", "import time; b = b'x' * (40 << 20); time.sleep(0.7)", NULL);
}

int main(int count, char **steps) {
  for (char **step = steps + 1; *step; step++) {
    if (!strcmp(*step, "take")) grid = take(block, MADV_NOHUGEPAGE);
    if (!strcmp(*step, "take-huge")) grid = take(block, MADV_HUGEPAGE);
    if (!strcmp(*step, "overwrite")) memset(grid, 2, block);
    if (!strcmp(*step, "fork")) fork();
    if (!strcmp(*step, "twin")) start(rest);
    if (!strcmp(*step, "growing-twin")) start(grow);
    if (!strcmp(*step, "churning-twin")) start(churn);
    if (!strcmp(*step, "tracing-twin")) start(trace);
    if (!strcmp(*step, "nesting-twin")) start(nest);
    if (!strcmp(*step, "leaving-twin")) start(leave);
  }

  rest(0);
  while (wait(0) > 0) {}
}
C
cc -o family family.c

# expect_blocks COUNT STEP...: so many blocks of 40 MiB are all that there is.
expect_blocks() {
  blocks=$1
  shift
  expect_total $((blocks * 40)) $((blocks * 40 + 20)) ./family "$@"
}

for twin in twin churning-twin nesting-twin "twin twin"; do expect_blocks 1 take $twin; done
expect_blocks 1 take tracing-twin
expect_text err '^ *4[01]\.. MiB .* anonymous at 0x'
expect_blocks 2 take growing-twin
expect_blocks 2 take twin take
expect_blocks 2 take leaving-twin
expect_blocks 3 take fork take twin
expect_blocks 3 take twin fork take

# Forked workers' own pages all count, even if they all do just the same.
expect_blocks 2 fork take
expect_blocks 4 fork fork take
expect_blocks 4 fork fork take-huge
expect_blocks 4 take fork fork overwrite

if strace -o trace true; then
  expect_total 40 60 strace -o trace ./family take twin
  expect_total 40 60 strace -f -o trace ./family take twin
fi
