// The helper processes, each of which is this program started again with its role as its arguments.
//
//   watcher                 The one that the user started. It samples, pauses and reports.
//   ├─ guardian             Resumes the command if the watcher is killed. See src/guardian.
//   └─ anchor               Only in a shell's job. It turns into `timeout 0`. See src/anchor.
//      ├─ keeper            The watcher's own child, if there's no anchor. See src/keeper.
//      │  └─ the command
//      └─ anchor's child    Keeps the anchor alive, and waits for the job's shell to end.
//
// If that shell ends, the keeper goes on as `keeper_apart`. See src/handover.

// `watcher`, `keeper` and `command` are pids.
pub type Role =
  | guardian
  | anchor(watcher: Int, program: Str, arguments: [Text])
  | anchors_child(watcher: Int, keeper: Int)
  | keeper(watcher: Int, program: Str, arguments: [Text])
  | keeper_apart(watcher: Int, command: Int)

pub fn Role.words(self) -> List<Text> {
  match self {
    :guardian => ["--be-guardian"]
    :anchor(watcher, program, arguments) => ["--be-anchor", "{watcher}", program] + arguments
    :anchors_child(watcher, keeper) => ["--hold-anchor", "{watcher}", "{keeper}"]
    :keeper(watcher, program, arguments) => ["--be-keeper", "{watcher}", program] + arguments
    :keeper_apart(watcher, command) => ["--keep-apart", "{watcher}", "{command}"]
  }
}

// Returns none for a user's command line.
pub fn parse(words: [Text]) -> Role? {
  match words {
    ["--be-guardian"] => :guardian
    ["--be-anchor", watcher, program, ..] => :anchor(try watcher.to_int(), program, words[3..])
    ["--hold-anchor", watcher, keeper] => :anchors_child(try watcher.to_int(), try keeper.to_int())
    ["--be-keeper", watcher, program, ..] => :keeper(try watcher.to_int(), program, words[3..])
    ["--keep-apart", watcher, command] => :keeper_apart(try watcher.to_int(), try command.to_int())
    else => none
  }
}

test "a role is read back from its words" (pids: (Int, Int), program: Text, rest: List<Text>) {
  role: Role = each(
    :guardian,
    :anchor(pids.0, program, rest),
    :anchors_child(pids.0, pids.1),
    :keeper(pids.0, program, rest),
    :keeper_apart(pids.0, pids.1),
  )

  words = role.words()
  expect parse(words) == role
}

expect parse(["--no-history", "50", "true"]) is none and parse(["--be-keeper", "x", "true"]) is none
