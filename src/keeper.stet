// A second copy of this program, which is the command's parent, and adopts its orphans.
//
// If an exit leaves a process group with no parent elsewhere in its session, and one of the group
// is stopped, Linux sends them all SIGHUP. So the watcher, which may be killed in a pause, mustn't
// be that parent. The keeper is, and it leaves by changing its session, which sends no signal.
//
// The two share no pipe, since the command would inherit it. The watcher finds the command in
// /proc. The keeper never reaps it, so its status passes to the watcher when the keeper leaves.
import exec
import sockets
import tasks
import unix
import ./best_effort
import ./handover
import ./launch { NotStarted }
import ./processes { Id }
import ./ties

const poll_interval = 100us

// Once it has started the command, it only pages in a little more of its code.
const room_to_grow = 1 << 20

// How long the command's start waits for the anchor to move, which usually takes a millisecond.
const anchor_patience = 2s

pub type Keeper {
  pub readonly id: Id,
  pub readonly anchor: Id? = none,
  // The watcher's child, which is the anchor if there is one, and otherwise the keeper.
  pub readonly child: exec.ChildId,
}

// The keeper couldn't start the command, and has said why.
pub data Refused { exit_code: u8 }

pub fn Keeper.start(program: Str, arguments: [Text]) -> Keeper {
  own_pid = Process.pid()
  earlier = best_effort.children(own_pid)
  is_anchored = ties.tie_to_shell(own_pid) is not none
  child = launch.spawn_helper(
    if is_anchored {
      :anchor(own_pid, program, arguments)
    } else {
      :keeper(own_pid, program, arguments)
    }
  )

  child_id = best_effort.id_of(Exec.pid(child)) else fail lost()
  if not is_anchored { return Keeper { id: child_id, child } }

  // The keeper is the anchor's first child. While an anchor is ending, it may be in neither list.
  while not Exec.has_ended(child) {
    if first_child(child_id.pid, []) is some(id) { return Keeper { id, anchor: child_id, child } }
    _ = tasks.sleep(poll_interval)
  }

  id = first_child(own_pid, earlier + [child_id.pid]) else fail lost()
  Keeper { id, anchor: child_id, child }
}

fn first_child(parent: Int, others: [Int]) -> Id? {
  best_effort.id_of(try best_effort.children(parent).first_where(pid => not others.has(pid)))
}

fn lost() -> NotStarted {
  NotStarted { exit_code: 125, reason: "its keeper ended too soon" }
}

// Waits until the command has started, and returns its pid.
pub fn Keeper.find_command(self) -> Int {
  while best_effort.stat(@id.pid) is some(stat) and stat.activity != :ended {
    if best_effort.children(@id.pid).first() is some(pid) and has_started(pid, @id.pid) {
      return pid
    }

    _ = tasks.sleep(poll_interval)
  }

  var ending = exec.wait_for_end(@child)
  if @anchor is not none {
    :ok(adopted) = Exec.take_adopted(@id.pid) else fail lost()
    ending = exec.wait_for_end(adopted)
  }

  if ending is :exited(code) and 125 <= code <= 127 { fail Refused { exit_code: u8(code) } }
  fail lost()
}

// Until it has called exec, it may yet fail to. One that's hidden has become another user's.
fn has_started(pid: Int, parent: Int) -> Bool {
  best_effort.stat(pid)?.has_own_program else best_effort.children(parent).has(pid)
}

// The most that it may use. The kernel counts that in the command's final mark too. Call this once
// the command has started.
pub fn Keeper.most_memory(self) -> Size {
  (best_effort.totals(@id.pid)?.mark else 0) + room_to_grow
}

// Tells it that the command has been found, and so can be handed over once it ends.
pub fn Keeper.acknowledge(self) {
  claim before ProcessControl.signal_exact(_, _, signal) { signal == :cont }
  claim never uses ProcessControl except [ProcessControl.signal_exact]

  _ = ProcessControl.signal_exact(@id.pid, @id.start_time, :cont)
}

// The keeper's own work. It only fails if the command can't be started.
pub fn serve(watcher_pid: Int, program: Str, arguments: [Text]) {
  // It sends no signal, so it can't add a pause, or pass a signal on a second time.
  claim never uses ProcessControl except [ProcessControl.wait_for_exit]

  // In a container it may be process 1, which has no Id.
  watcher = best_effort.stat(watcher_pid) else return
  tie = ties.tie_to_shell(watcher_pid) else watcher_pid
  tie_start_time = best_effort.stat(tie)?.start_time
  await_anchor(watcher_pid)

  // It's in the job's group, whose signals are for the watcher and the command to answer.
  sockets.receive_signals(launch.caught_signals + [:cont, :tstp, handover.request], signals => {
    launch.adopt_orphans()
    child = launch.spawn(program, arguments)
    is_asked_to_leave = tasks.cancel_when(
      () => keep(child, watcher_pid, signals),
      () => launch.await_exit(watcher_pid, watcher.start_time),
    )

    if is_asked_to_leave { handover.leave(watcher_pid, child) }

    // A script that ran the watcher may end just after it, which would bring SIGHUP too.
    if tie_start_time is some(start_time) {
      tasks.cancel_when(() => stay(child, signals), () => launch.await_exit(tie, start_time))
    }

    // Stet has no call for setsid. The tool is given nothing that it can run, so it ends once it
    // has moved, having used little memory.
    launch.become("setsid", ["/"])

    // It couldn't leave safely, so it stays.
    stay(child, signals)
  })
}

// Until it has moved, it can't protect the command, and a signal to the job would end it.
fn await_anchor(watcher_pid: Int) {
  deadline = Clock.monotonic() + anchor_patience
  while Clock.monotonic() < deadline {
    own = Process.identity()
    if own.parent == watcher_pid or best_effort.stat(own.parent)?.group != own.process_group {
      return
    }

    _ = tasks.sleep(poll_interval)
  }
}

// Returns once the command has ended, and the watcher knows which process that is. Returns true,
// and sooner, if it's to leave the session because the job's shell has ended.
fn keep(child: exec.ChildId, watcher_pid: Int, signals: sockets.SignalQueue) -> Bool {
  var is_acknowledged = false
  while not (is_acknowledged and Exec.has_ended(child)) {
    match signals.next() {
      none => break
      some(:cont) => is_acknowledged = true
      some(:chld) => reap_orphans()
      some(other) => if is_acknowledged and handover.is_request(other, watcher_pid) { return true }
    }
  }

  false
}

// Returns once the command has ended.
fn stay(child: exec.ChildId, signals: sockets.SignalQueue) {
  while not Exec.has_ended(child) and signals.next() is not none { reap_orphans() }
}

// Their marks reach the watcher in the one that the kernel gives for the keeper.
fn reap_orphans() { _ = launch.reap_all_but(none) }
