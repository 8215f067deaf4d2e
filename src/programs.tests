import ./fakes { id_of }

fn member(name: Str, pid: Int, mark: Size) -> Member {
  Member { id: id_of(pid), parent: 1, name, resident: 1, mark }
}

fn programs_in(samples: [List<Member>]) -> Programs {
  var programs = Programs.new()
  for members in samples { programs.add(members) }
  programs
}

test "a program has the mark of its largest process, and never a sum" {
  programs =
    programs_in([[member("dd", 100, 100), member("dd", 101, 250)], [member("dd", 102, 50)]])

  expect programs.peaks.values() == [Peak { name: "dd", pid: 101, mark: 250 }]
}

test "a tie goes to the first process to get there, and not the first to start" {
  programs = programs_in([
    [member("dd", 100, 10), member("dd", 102, 90), member("dd", 101, 90)],
    [member("dd", 100, 90)],
  ])

  expect programs.peaks["dd"].pid == 102
}

test "a process counts under the name that it had at each sample" {
  programs = programs_in([[member("python3", 100, 400)], [member("gzip", 100, 2)]])
  expect programs.peaks["python3"].mark == 400 and programs.peaks["gzip"].mark == 2
}

test "a borrowed mark, or none at all, makes no figure" {
  borrower = Member { ..member(each("java", "pool-1"), 101, 404), mirrors_parent: true }
  programs = programs_in([[member("java", 100, 400), borrower, member("true", 102, 0)]])
  expect programs.peaks.values() == [Peak { name: "java", pid: 100, mark: 400 }]
}
