// Runs the real main on a simulated machine, with a fake cluster program. The tests that do so are
// in scenes/, by topic, and each of those files begins `with Machines = Site()`.
import io
import tasks
import unix
import server/scenarios { CommandResult, HostProcess, run_command, start_command }
import ./fake_cluster { FakeCluster, Health }

// --- The fake cluster program ---

pub type Exit = code(u8) | signal(unix.SignalKind)

fn Exit.carry_out(self) -> u8 {
  match self {
    :code(code) => code
    :signal(kind) => {
      Signals.exit_with_signal(kind)
      0
    }
  }
}

// A signal hits a test or a reboot before it has had any effect. `step` counts those from 1.
pub data Cut { step: Int, exit: Exit }

// `overrides` has the commands that don't work, by their first word, with a delay and an exit code.
pub data Site {
  cluster: FakeCluster,
  overrides: Map<Text, (Duration, u8)> = Map(),
  nodes_listed_at: Moment = Moment.epoch(),
  failed_test: Exit = :code(1),  // how a test ends on a bad node
  test_began: Moment? = none,
  cut: Cut? = none,
  cut_at: Moment? = none,  // when that will be, once its command has begun
}

pub fn Site.new() -> Site { Site { cluster: FakeCluster { machines: Map() } } }

pub fn Site.steps(self) -> List<Text> {
  @cluster.commands.filter(command => command.starts_with("test") or command.starts_with("reboot"))
}

pub shared port Machines = Site { get, set }

pub fn Site.get(self) -> Site { self }
pub fn Site.set(edit self, take site: Site) { self = site }

pub fn change_site(change: fn(edit Site)) {
  var site = Machines.get()
  change(edit site)
  Machines.set(site)
}

fn jobs_since(since: Str, site: Site) -> Text {
  first = since.to_int() else panic("SINCE is a number")
  site.cluster.job_lines.lines()
    .filter(line => line.words().get(2)?.to_int() is some(ended) and ended >= first)
    .join("\n")
}

// Listings are made first and printed later, so they're always a little out of date.
fn cluster_program() -> u8 {
  words = Env.args().map(word => "{word}")
  site = Machines.get()
  if site.overrides.get(words[0]) is some((delay, code)) {
    _ = tasks.sleep(delay)
    io.print_error("no luck")
    return code
  }

  if words[0] is "jobs" | "nodes" {
    made = Clock.now()
    if tasks.sleep(5s) is not :woke { return 2 }
    if words[0] == "nodes" { change_site(now => now.nodes_listed_at = made) }
    Console.print(
      if words is [_, since] { jobs_since(since, site) } else { site.cluster.node_lines() }
    )
    return 0
  }

  expect Clock.now() - site.nodes_listed_at <= 5m

  // This process may be killed, so it can't leave its nodes marked as in use.
  change_site(now => {
    now.cluster.begin(words)
    now.cluster.abandon(words)
    if words[0] == "test" { now.test_began = Clock.now() }
  })

  if not site.cluster.can_run(words) { return 2 }
  is_slow = words[0] is "test" | "reboot"
  if is_slow and site.cut is some(cut) and Machines.get().steps().size == cut.step {
    change_site(now => now.cut_at = Clock.now() + 20s)
    _ = tasks.sleep(20s)
    return cut.exit.carry_out()
  }

  if tasks.sleep(if is_slow { 62s } else { 2s }) is not :woke { return 2 }
  if is_slow {
    expect words[1..].all(node => Machines.get().cluster.drained().has(node))
  }

  var has_passed = false
  change_site(now => has_passed = now.cluster.finish(words))
  if has_passed { return 0 }
  if words[0] == "test" { site.failed_test.carry_out() } else { 1 }
}

// --- Setting the scene ---

// The cluster has no nodes or jobs yet.
pub fn with_program(scene: fn()) {
  scenarios.run(main, autostart: false, other_programs: _ => cluster_program(), scene)
}

// The cluster has eight trusted nodes, and then jobs fail on each of the suspects.
pub fn with_cluster(suspects: [(Str, Health)], scene: fn()) {
  with_program(() => {
    change_site(site => {
      site.cluster = FakeCluster(8, Clock.now())
      for (node, health) in suspects {
        site.cluster.machines[node].health = health
        site.cluster.accuse(node, Clock.now())
      }
    })

    scene()
  })
}

pub fn pause(time: Duration) { _ = tasks.sleep(time) }

// Has eight more users fail on the nodes, one node at a time, and waits for their cases to end.
pub fn suspect_again(nodes: [Str]) {
  change_site(site => for node in nodes { site.cluster.accuse(node, Clock.now()) })
  pause(12m)
}

// --- Commands ---

fn watch_command(options: Str, cap: Int) -> Text {
  "watch --cluster site --state state --cap {cap} {options}"
}

pub fn start_watch(options: Str = "", cap: Int = 3) -> HostProcess {
  start_command(watch_command(options, cap))
}

// This is for a watch that refuses to start.
pub fn run_watch(options: Str = "", cap: Int = 3) -> CommandResult {
  run_command(watch_command(options, cap))
}

pub fn stop(watch: HostProcess) {
  watch.signal(:term)
  expect watch.wait_for_exit(1m) == 0
}

pub fn run_status() -> CommandResult { run_command("status --state state") }

pub fn run_strikes(options: Str = "") -> CommandResult {
  run_command("strikes --state state {options}")
}

fn output_of(result: CommandResult) -> Text {
  expect result.exit_code == 0 and result.stderr == ""
  result.stdout
}

pub fn status_listed() -> Text { output_of(run_status()) }
pub fn strikes_listed(options: Str = "") -> Text { output_of(run_strikes(options)) }

pub fn evidence_listed(node: Str) -> Text {
  output_of(run_command("evidence {node} --state state"))
}

pub const no_strikes = "No node has a strike.\n"

pub fn without_times(log: Str) -> Text {
  log.lines().map(line => "{line.cut(' ').1 else ""}\n").join("")
}
