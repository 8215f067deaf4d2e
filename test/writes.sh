#!/bin/sh
# A pause doesn't cut short a write that's waiting, and the writer is still captured.
set -eu
. "$(dirname "$0")/helpers.sh"

cat > writer.py <<'PYTHON'
mesh = b"m" * (200 << 20)
print("x" * 1000000)
PYTHON

# On a busy machine, each stall on the way up takes a pause.
expect_exit 0 "$PROGRAM" --no-history --pauses 30 sh -c 'python3 -u writer.py | (sleep 1; wc -c)'
[ "$(cat out)" = 1000001 ] || fail "$(cat out) bytes arrived, of 1000001"
expect_text err '^ *20[0-3]\.. MiB .* anonymous at 0x'

# write CHANNEL CALL WHO: makes one large write, which waits until the file `go` exists. It's read by
# a thread, so that there's no other process unless WHO calls for one.
cat > write <<'PYTHON'
import os, pty, signal, socket, sys, threading, time, tty
channel, call, who = sys.argv[1:]
if channel == "pipe": source, sink = os.pipe()
if channel == "socket": source, sink = (end.detach() for end in socket.socketpair())
if channel == "terminal":
    source, sink = pty.openpty()
    tty.setraw(sink)

text = b"x" * (1 << 20)
file = os.memfd_create("text")
os.write(file, text)
calls = {
    "write": lambda: os.write(sink, text),
    "writev": lambda: os.writev(sink, [text[:9], text[9:]]),
    "pwritev2": lambda: os.pwritev(sink, [text], -1, os.RWF_SYNC),
    "send": lambda: socket.socket(fileno=os.dup(sink)).send(text),
    "sendmsg": lambda: socket.socket(fileno=os.dup(sink)).sendmsg([text]),
    "sendfile": lambda: os.sendfile(sink, file, 0, len(text)),
}

def write():
    print(calls[call](), flush=True)
    os._exit(0)

def peak():
    time.sleep(0.3)
    mesh = b"m" * (60 << 20)
    time.sleep(0.6)
    open("go", "w").close()

def read():
    while not os.path.exists("go"): time.sleep(0.02)
    while True: os.read(source, 65536)

def start(work): threading.Thread(target=work, daemon=True).start()

# The stop of a child would interrupt a parent that catches SIGCHLD, or is traced.
if who == "catching parent": signal.signal(signal.SIGCHLD, lambda *_: None)
writer = os.getpid()
if who.endswith("parent") and os.fork() == 0:
    peak()
    while os.getppid() == writer: time.sleep(0.02)
    os._exit(0)

start(read)
if who == "thread":
    start(write)
    peak()
    time.sleep(99)
if who == "main": start(peak)
write()
PYTHON

# expect_whole CHANNEL CALL WHO [TRACER]
expect_whole() {
  rm -f go
  expect_exit 0 "$PROGRAM" --no-history --pauses 30 ${4-} python3 write "$1" "$2" "$3"
  [ "$(cat out)" = 1048576 ] || fail "$*: $(cat out) bytes were written, of 1048576"
  expect_text err '^ *6[0-3]\.. MiB .* anonymous at 0x'
}

for way in "pipe write" "pipe writev" "socket write" "socket pwritev2" "socket send" \
  "socket sendmsg" "socket sendfile" "terminal write"; do
  expect_whole $way main
done

for who in thread parent "catching parent"; do expect_whole pipe write "$who"; done
if strace -o trace true; then expect_whole pipe write parent 'strace -o trace'; fi

# A reader that keeps up a little wakes the writer all the time, so it's often found running. The climb
# comes once the write is under way, since one that begins just as a pause does can't be foreseen.
cat > streamer.py <<'PYTHON'
import os, threading
text, meshes = os.urandom(1 << 19).hex().encode() * 8 + b"\n", []
threading.Timer(0.05, lambda: meshes.append(b"m" * (100 << 20))).start()
os.write(1, text)
PYTHON

for _ in 1 2 3; do
  expect_exit 0 "$PROGRAM" --no-history sh -c 'python3 -u streamer.py | gzip | gunzip | wc -c'
  [ "$(cat out)" = 8388609 ] || fail "$(cat out) bytes came through gzip, of 8388609"
  expect_text err '^Pauses: [1-9]'
done
