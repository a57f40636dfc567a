// The commands of the operator's cluster program, which is the only way to reach the scheduler.
// Any number of them run at once.
import children { Children }
import cli
import exec { any_argument }
import printf
import streams
import tasks
import ./bench { Bench, Order }

// The time limit for a command that only talks to the scheduler.
const scheduler_timeout = 5m

// How long a command has to clean up, between SIGTERM and SIGKILL.
pub const grace = 5s

// The signal that stops a watch may reach its tests and reboots first, as when a whole service is
// stopped, and they may then end in any way. So a reply with a verdict is reported only once the
// watch has outlived its command by this long.
const signal_lag = 500ms

const max_note_bytes = 200

pub data Timeouts { pair_test: Duration, reboot: Duration }

pub type Call = jobs | nodes | order(Order)

pub data Reply {
  call: Call,
  status: exec.ExitStatus,
  took: Duration,
  listing: List<u8>?,  // all that `jobs` or `nodes` printed, if it succeeded
  note: Text,          // how it ended, with the last line of any other output
}

type Progress { started: MonotonicTime, listing: List<u8> = [], messages: streams.Tail }

type DelayedReply { due: MonotonicTime, reply: Reply }

pub type Cluster {
  program: cli.Setting,
  commands: Children<Call>,
  progress: Map<Call, Progress>,
  delayed: List<DelayedReply> = [],  // not yet reported, and oldest first
}

// Returns whether a test or a reboot passed, or none if the way that it ended is no evidence.
pub fn verdict(order: Order, status: exec.ExitStatus) -> Bool? {
  match (order, status) {
    (:pair_test(_, _) | :reboot(_), :exited(0)) => true
    (:pair_test(_, _) | :reboot(_), :exited(1) | :timed_out) => false
    (:pair_test(_, _), :killed(_)) => false
    // A shell exits with 128 or more if the program that it ran was killed.
    (:pair_test(_, _), :exited(code)) if code >= 128 => false
    else => none
  }
}

pub fn Cluster.new(program: cli.Setting) -> Cluster {
  Cluster { program, commands: Children<Call>.new(0), progress: Map() }
}

pub fn Cluster.is_running(self, call: Call) -> Bool { @progress.has(call) }

// The orders whose replies are still to come.
pub fn Cluster.running_orders(self) -> List<Order> {
  calls = @progress.keys() + @delayed.map(each => copy each.reply.call)
  calls.filter_map(call => if call is :order(order) { order } else { none })
}

pub fn Cluster.ask_for_jobs(edit self, since: Moment) {
  @start(:jobs, "{@program.setting()} jobs {max(since.seconds(), 0)}", scheduler_timeout)
}

pub fn Cluster.ask_for_nodes(edit self) {
  @start(:nodes, "{@program.setting()} nodes", scheduler_timeout)
}

// This takes the bench and not a list, so that no order can bypass the bench's rules.
pub fn Cluster.start_orders(edit self, bench: Bench, timeouts: Timeouts) {
  program = @program.setting()
  for order in bench.orders {
    command: Command = match order {
      :drain(node) => "{program} drain {any_argument(node)}"
      :resume(node) => "{program} resume {any_argument(node)}"
      :reboot(node) => "{program} reboot {any_argument(node)}"
      :pair_test(first, second) => "{program} test {any_argument(first)} {any_argument(second)}"
    }

    timeout = match order {
      :drain(_) | :resume(_) => scheduler_timeout
      :reboot(_) => timeouts.reboot
      :pair_test(_, _) => timeouts.pair_test
    }

    @start(:order(order), command, timeout)
  }
}

fn Cluster.start(edit self, call: Call, command: Command, timeout: Duration) {
  // In a tree, nothing that the command started can outlive it and act on a node later.
  options = exec.Start {
    output: :pipe,
    error: if call is :order(_) { :same_as_output } else { :pipe },
    group: :tree(0s),
  }

  @progress[call] = Progress {
    started: Clock.monotonic(),
    messages: streams.Tail.new(max_note_bytes),
  }

  if not @commands.add(call, exec.start(command, options), timeout, exec.StopOptions { grace }) {
    panic("a call isn't made while the same one is running")
  }
}

// Waits until a command has done something, or the task is canceled or out of time.
pub fn Cluster.wait(edit self) {
  due = @delayed.first()?.due else return @commands.wait()
  tasks.limit_waits(due - Clock.monotonic(), () => @commands.wait())
}

pub fn Cluster.wait_for_reply(edit self) -> Reply {
  loop {
    @wait()
    if @next_reply() is some(reply) { return reply }
  }
}

pub fn Cluster.stop_all(edit self) { @commands.stop_all() }

// Returns the next reply that's due.
pub fn Cluster.next_reply(edit self) -> Reply? {
  while @next_ended() is some(reply) {
    has_verdict = reply.call is :order(order) and verdict(order, reply.status) is not none
    if not has_verdict { return reply }
    @delayed.push(DelayedReply { due: Clock.monotonic() + signal_lag, reply })
  }

  if Clock.monotonic() < (try @delayed.first()).due { return none }

  // A signal that came while the watch was busy is noticed only at a wait.
  if tasks.sleep(1ms) is not :woke { return none }
  @delayed.remove(0).reply
}

// Returns the reply of the next command that `wait` has seen end.
fn Cluster.next_ended(edit self) -> Reply? {
  loop {
    match try @commands.next() {
      :output(call, bytes) if call is :jobs | :nodes => @progress[call].listing.extend(bytes)
      :output(call, bytes) | :error(call, bytes) => @progress[call].messages.add(bytes)
      :writable(_) => {}
      :exited(call, result) => {
        progress = @progress.swap_remove(call) else panic("every command has its progress")
        Progress { started, listing, messages } = take progress
        return Reply {
          call,
          status: result.status,
          took: Clock.monotonic() - started,
          listing: if result.status is :exited(0) and result.complete { listing } else { none },
          note: note(result, messages.bytes()),
        }
      }
    }
  }
}

fn note(result: exec.RunResult, messages: [u8]) -> Text {
  text = messages.utf8_lossy()
  last_line = printf.replace_control_chars(text.trim().lines().last() else "")
  how: Text = match result.status {
    :exited(0) => if result.complete { return last_line } else { "left a process behind" }
    :exited(code) => "exit code {code}"
    :killed(signal) => "killed by signal {signal}"
    :timed_out => "out of time"
    :needs_terminal => "needed the terminal"
    :too_large | :canceled => "stopped"
    :not_runnable => "not a program"
    :failed(cause) => "can't be started: {cause}"
  }

  if last_line.is_empty() { how } else { "{how}: {last_line}" }
}
