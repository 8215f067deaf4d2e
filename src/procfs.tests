const stat_tail = "1423 34816 77 4194304 94 700 3 50 0 0 0 0 20 0 1 0 5150 3133440 434"
  + " 18446744073709551615 93932108873728 93932108893609 140728056458672 0 0\n"

test "a stat line is read, whatever the process calls itself" {
  name = each("cat", "a) T 1 (b", "", "two\nlines")
  expect parse_stat("80 ({name}) S 77 77 {stat_tail}") == Stat {
    name,
    activity: :running,
    is_runnable: false,
    parent: 77,
    group: 77,
    session: 1423,
    start_time: 5150,
    is_in_foreground: true,
    has_own_program: true,
    is_starting: false,
    page_faults: 97,
    stack: 140728056458672,
  }
}

test "a stopped job in the background" {
  stat = parse_stat("80 (cat) T 77 80 {stat_tail}") else panic("it's a whole line")
  expect stat.activity == :stopped and not stat.is_in_foreground
}

expect parse_stat("") is none
expect parse_stat("80 (cat) S 77 80 1423 0 -1") is none

expect keeps_sigchld("SigBlk:\t0000000000010000\nSigCgt:\t0000000000000000\n")
expect catches_sigchld("SigBlk:\t0000000000000000\nSigCgt:\tfffffffe7ffbfeff\n")
expect not keeps_sigchld("SigBlk:\t0000000000010000\nSigCgt:\t0000000000010000\n")
expect not keeps_sigchld("SigBlk:\t0000000000028000\nSigIgn:\t0000000000010000\n")
expect waits("nonvoluntary_ctxt_switches:\t9\nvoluntary_ctxt_switches:\t4\n") == 4
expect processor_time("1287358 0 1\n") == 1287us

test "the totals are read from a status file" {
  status = "Name:\tVmRSS: 9 kB\nVmSize:\t  3060 kB\nVmHWM:\t  1736 kB\nVmRSS:\t  1500 kB\n"
  totals = Totals { address_space: 3_133_440, resident: 1_536_000, mark: 1_777_664 }
  expect parse_status(status) == totals
  expect parse_status(status + "RssAnon:\t   500 kB\n") == Totals { ..totals, anonymous: 512_000 }
  expect Totals { ..totals, anonymous: 512_000 }.mapped() == 1_024_000
}

expect parse_status("Name:\tcat\nState:\tZ (zombie)\nThreads:\t1\n") is none

const smaps = """
  55d3000-55d5000 r--p 0001a000 fe:00 247278                     /data/north face.dem (deleted)
  Size:                  8 kB
  KernelPageSize:        4 kB
  Rss:                   8 kB
  Pss:                   4 kB
  Pss_Dirty:             0 kB
  Shared_Clean:          4 kB
  Shared_Dirty:          4 kB
  Shared_Hugetlb:     2048 kB
  VmFlags: rd mr mw me
  7f00000-7f80000 rw-p 00000000 00:00 0
  Rss:                 400 kB
  Pss:                 400 kB
  Anonymous:           400 kB
  SwapPss:              12 kB
  ffffffffff600000-ffffffffff601000 --xp 00000000 00:00 0        [vsyscall]
  Rss:                   0 kB
  """

test "the regions that have memory are read from smaps" {
  file = Region {
    kind: :file,
    name: "/data/north face.dem (deleted)",
    start: 0x55d3000,
    end: 0x55d5000,
    file: FileId { device: "fe:00", inode: 247_278 },
    offset: 0x1a000,
    resident: 8192,
    proportional: 4096,
    shared: 8192,
  }

  block = Region {
    kind: :anonymous,
    start: 0x7f00000,
    end: 0x7f80000,
    resident: 409_600,
    proportional: 409_600,
    anonymous: 409_600,
  }

  expect parse_smaps(smaps) == some([file, block])
}

expect page_size(smaps) == 4096
expect parse_smaps("Rss: 8 kB\n") is none
expect kind_of("[heap]") == :heap and kind_of("[stack]") == :stack and kind_of("[vdso]") == :kernel
expect kind_of("/memfd:tiles (deleted)") == :shared and kind_of("[anon:arena]") == :anonymous

test "damaged files are parsed without a panic" (position: u16, new_byte: u8) {
  var damaged = copy each(smaps, "80 (cat) S 77 77 {stat_tail}").bytes
  damaged[Int(position) % damaged.size] = new_byte
  _ = (parse_smaps(damaged), parse_stat(damaged), parse_status(damaged))
}

test "only a descriptor that reads the input gives an offset" {
  expect read_offset("pos:\t4096\nflags:\t02100000\nmnt_id:\t32\nino:\t77\n", 77) == 4096
  expect read_offset("pos:\t4096\nflags:\t02100000\nmnt_id:\t32\nino:\t78\n", 77) is none
  expect read_offset("pos:\t4096\nflags:\t0100001\nmnt_id:\t32\nino:\t77\n", 77) is none
  expect read_offset("", 77) is none
}

test "the machine's counters are read from vmstat, if it has them" {
  vmstat = "nr_free_pages 9\nnr_anon_pages 10\nnr_mapped 3\npgfault 70\npgmajfault 1\n"
  usage = MachineUsage { anonymous: 40_960, mapped: 12_288, faulted: 286_720 }
  expect parse_vmstat(vmstat, 4096) == usage
  expect parse_vmstat(vmstat + "thp_fault_alloc 2\n", 4096)
    == MachineUsage { ..usage, faulted_huge: 4 << 20 }
  expect parse_vmstat(vmstat.replace("pgfault", "other"), 4096) is none
}
