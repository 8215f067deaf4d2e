// Tells which system call a thread is in, from /proc/PID/task/TID/syscall.

pub type Call =
  | running  // Linux only names the call of a thread that's waiting or stopped.
  | write
  | other

// Each kind of program has its own numbers. The writes are write, writev, the three of pwrite, the
// sends, sendfile, splice, tee, vmsplice and copy_file_range.
table Numbering | writes: [Int] {
  x86_64        | [1, 20, 18, 296, 328, 44, 46, 307, 40, 275, 276, 278, 326]
  x86           | [4, 146, 181, 334, 379, 102, 369, 370, 345, 187, 239, 313, 315, 316, 377]
  generic       | [64, 66, 68, 70, 287, 206, 211, 269, 71, 76, 77, 75, 285]
  arm           | [4, 146, 181, 362, 393, 289, 290, 296, 374, 187, 239, 340, 342, 343, 391]
}

// Parses "NUMBER ARGUMENT... STACK PLACE", or "running". `machine` is as uname gives it.
pub fn parse(syscall: [u8], machine: Str) -> Call? {
  words = syscall.words().list()
  if words == ["running".bytes] { return :running }
  number = try (try words.first()).to_int()
  (own, narrow): (Numbering, Numbering) = if machine == "x86_64" {
    (:x86_64, :x86)
  } else {
    (:generic, :arm)
  }

  // A 32-bit program has low addresses, though so may any other.
  may_be_narrow = words.last_items(2).all(address => address.size <= "0xffffffff".size)
  if own.writes.has(number) or (may_be_narrow and narrow.writes.has(number)) {
    :write
  } else {
    :other
  }
}

expect parse("running\n", "x86_64") == :running and parse("", "x86_64") is none
expect parse("-1 0x7ffdcdd0ab08 0x7f229ad9b2ad\n", "x86_64") == :other
expect parse("1 0x1 0x0 0x9 0x0 0x0 0x0 0x7ffdcdd0ab08 0x401000\n", "x86_64") == :write
expect parse("4 0x1 0x0 0x9 0x0 0x0 0x0 0x7ffdcdd0ab08 0x401000\n", "x86_64") == :other
expect parse("4 0x1 0x0 0x9 0x0 0x0 0x0 0xffd0ab08 0x8049000\n", "x86_64") == :write
expect parse("64 0x1 0x0 0x9 0x0 0x0 0x0 0xffffcdd0ab08 0x401000\n", "aarch64") == :write
expect parse("1 0x1 0x0 0x9 0x0 0x0 0x0 0xffffcdd0ab08 0x401000\n", "aarch64") == :other
