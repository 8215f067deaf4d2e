const stat_tail = "1423 34816 77 4194304 94 0 0 0 0 0 0 0 20 0 1 0 5150 3133440 434\n"

test "a stat line is read, whatever the process calls itself" {
  name = each("cat", "a) T 1 (b", "", "two\nlines")
  expect parse_stat("80 ({name}) S 77 77 {stat_tail}")
    == Stat { name, activity: :running, parent: 77, start_time: 5150, is_in_foreground: true }
}

test "a stopped job in the background" {
  stat = parse_stat("80 (cat) T 77 80 {stat_tail}") else panic("it's a whole line")
  expect stat.activity == :stopped and not stat.is_in_foreground
}

expect parse_stat("") is none
expect parse_stat("80 (cat) S 77 80 1423 0 -1") is none

test "the totals are read from a status file" {
  status = "Name:\tVmRSS: 9 kB\nVmSize:\t  3060 kB\nVmHWM:\t  1736 kB\nVmRSS:\t  1500 kB\n"
  expect parse_status(status) == Totals { mapped: 3_133_440, resident: 1_536_000, mark: 1_777_664 }
}

expect parse_status("Name:\tcat\nState:\tZ (zombie)\nThreads:\t1\n") is none
