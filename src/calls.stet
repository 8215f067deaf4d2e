// Tells which system call a thread is in, from /proc/PID/task/TID/syscall.
import unix

pub type Call =
  | running  // Linux only names the call of a thread that's waiting or stopped.
  | outside  // It's in none. On ARM, that's all that a stopped thread shows.
  | write
  | sleep
  | signal
  | other

// Each kind of program has its own numbers. ARM's 64-bit ones are Linux's generic ones.
type Numbering = x86_64 | x86 | generic | arm

// write, writev, the three of pwrite, the sends, sendfile, splice, tee, vmsplice and
// copy_file_range.
table writes(numbering: Numbering) -> [Int] {
  :x86_64  => [1, 20, 18, 296, 328, 44, 46, 307, 40, 275, 276, 278, 326]
  :x86     => [4, 146, 181, 334, 379, 102, 369, 370, 345, 187, 239, 313, 315, 316, 377]
  :generic => [64, 66, 68, 70, 287, 206, 211, 269, 71, 76, 77, 75, 285]
  :arm     => [4, 146, 181, 362, 393, 289, 290, 296, 374, 187, 239, 340, 342, 343, 391]
}

// nanosleep and clock_nanosleep.
table sleeps(numbering: Numbering) -> [Int] {
  :x86_64  => [35, 230]
  :x86     => [162, 267, 407]
  :generic => [101, 115]
  :arm     => [162, 265, 407]
}

// kill, tkill, tgkill, the two of sigqueue, pidfd_send_signal, and sigprocmask, which lets one in.
table signals(numbering: Numbering) -> [Int] {
  :x86_64  => [62, 200, 234, 129, 297, 424, 14]
  :x86     => [37, 238, 270, 178, 335, 424, 175]
  :generic => [129, 130, 131, 138, 240, 424, 135]
  :arm     => [37, 238, 268, 178, 363, 424, 175]
}

// The kind of processor.
pub fn machine() -> Text {
  :ok(name) = Process.uname(:machine) else panic("Linux always answers")
  name
}

// Parses "NUMBER ARGUMENT... STACK PLACE", or "running".
pub fn parse(syscall: [u8], machine_name: Str) -> Call? {
  words = syscall.words().list()
  if words == ["running".bytes] { return :running }
  number = try (try words.first()).to_int()
  if number < 0 { return :outside }
  var numberings: List<Numbering> = if machine_name == "x86_64" {
    [:x86_64, :x86]
  } else {
    [:generic, :arm]
  }

  // A 32-bit program has low addresses, though so may any other.
  if words.last_items(2).any(address => address.size > "0xffffffff".size) { numberings.truncate(1) }
  if numberings.any(kind => writes(kind).has(number)) { return :write }
  if numberings.any(kind => sleeps(kind).has(number)) { return :sleep }
  if numberings.any(kind => signals(kind).has(number)) { :signal } else { :other }
}

expect parse("running\n", "x86_64") == :running and parse("", "x86_64") is none
expect parse("-1 0x7ffdcdd0ab08 0x7f229ad9b2ad\n", "x86_64") == :outside
expect parse("1 0x1 0x0 0x9 0x0 0x0 0x0 0x7ffdcdd0ab08 0x401000\n", "x86_64") == :write
expect parse("4 0x1 0x0 0x9 0x0 0x0 0x0 0x7ffdcdd0ab08 0x401000\n", "x86_64") == :other
expect parse("4 0x1 0x0 0x9 0x0 0x0 0x0 0xffd0ab08 0x8049000\n", "x86_64") == :write
expect parse("64 0x1 0x0 0x9 0x0 0x0 0x0 0xffffcdd0ab08 0x401000\n", "aarch64") == :write
expect parse("1 0x1 0x0 0x9 0x0 0x0 0x0 0xffffcdd0ab08 0x401000\n", "aarch64") == :other
expect parse("230 0x0 0x0 0x9 0x0 0x0 0x0 0x7ffdcdd0ab08 0x401000\n", "x86_64") == :sleep
expect parse("62 0x9 0x13 0x0 0x0 0x0 0x0 0x7ffdcdd0ab08 0x401000\n", "x86_64") == :signal
