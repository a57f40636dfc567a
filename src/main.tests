// Runs the real main on a simulated machine, with a fake cluster program. The tests that do so are
// in scenes/, by topic, and each of those files begins `with Machines = Site()`.
import exec { Script }
import io
import tasks
import unix
import server/scenarios { CommandResult, HostProcess, run_command, start_command, write_file }
import ./fake_cluster { FakeCluster, Health, Machine }

// --- The fake cluster program ---

pub type Exit = code(u8) | signal(unix.SignalKind)

fn Exit.carry_out(self) -> u8 {
  match self {
    :code(code) => code
    :signal(kind) => {
      Signals.exit_with_signal(kind)
      0
    }
  }
}

// A signal hits a test or a reboot before it has had any effect. `step` counts those from 1.
pub data Cut { step: Int, exit: Exit }

// `overrides` has the commands that don't work, by their first word, with a delay and an exit code.
pub data Site {
  cluster: FakeCluster,
  overrides: Map<Text, (Duration, u8)> = Map(),
  nodes_listed_at: Moment = Moment.epoch(),
  failed_test: Exit = :code(1),  // how a test ends on a bad node
  test_began: Moment? = none,
  cut: Cut? = none,
  cut_at: Moment? = none,  // when that will be, once its command has begun
}

pub fn Site.new() -> Site { Site { cluster: FakeCluster { machines: Map() } } }

pub fn Site.steps(self) -> List<Text> {
  @cluster.commands.filter(command => command.starts_with("test") or command.starts_with("reboot"))
}

pub shared port Machines = Site { get, set }

pub fn Site.get(self) -> Site { self }

pub fn Site.set(edit self, take site: Site) { self = site }

pub fn change_site(change: fn(edit Site)) {
  var site = Machines.get()
  change(edit site)
  Machines.set(site)
}

fn jobs_since(since: Str, site: Site) -> Text {
  first = since.to_int() else panic("SINCE is a number")
  site.cluster.job_lines.lines()
    .filter(line => line.words().get(2)?.to_int() is some(ended) and ended >= first)
    .join("\n")
}

// Listings are made first and printed later, so they're always a little out of date.
fn cluster_program() -> u8 {
  words = Env.args().map(word => "{word}")
  site = Machines.get()
  if site.overrides.get(words[0]) is some((delay, code)) {
    _ = tasks.sleep(delay)
    io.print_error("no luck")
    return code
  }

  if words[0] is "jobs" | "nodes" {
    made = Clock.now()
    if tasks.sleep(5s) is not :woke { return 2 }
    if words[0] == "nodes" { change_site(now => now.nodes_listed_at = made) }
    Console.print(
      if words is [_, since] { jobs_since(since, site) } else { site.cluster.node_lines() }
    )
    return 0
  }

  expect Clock.now() - site.nodes_listed_at <= 5m

  // This process may be killed, so it can't leave its nodes marked as in use.
  change_site(now => {
    now.cluster.begin(words)
    now.cluster.abandon(words)
    if words[0] == "test" { now.test_began = Clock.now() }
  })

  if not site.cluster.can_run(words) { return 2 }
  is_slow = words[0] is "test" | "reboot"
  if is_slow and site.cut is some(cut) and Machines.get().steps().size == cut.step {
    change_site(now => now.cut_at = Clock.now() + 20s)
    _ = tasks.sleep(20s)
    return cut.exit.carry_out()
  }

  if tasks.sleep(if is_slow { 62s } else { 2s }) is not :woke { return 2 }
  if is_slow {
    expect words[1..].all(node => Machines.get().cluster.drained().has(node))
  }

  var has_passed = false
  change_site(now => has_passed = now.cluster.finish(words))
  if has_passed { return 0 }
  if words[0] == "test" { site.failed_test.carry_out() } else { 1 }
}

// --- Setting the scene ---

// The cluster has no nodes or jobs yet.
pub fn with_program(scene: fn()) {
  scenarios.run(main, autostart: false, other_programs: _ => cluster_program(), scene)
}

// The cluster has eight trusted nodes, and then jobs fail on each of the suspects.
pub fn with_cluster(suspects: [(Str, Health)], scene: fn()) {
  with_program(() => {
    change_site(site => {
      site.cluster = FakeCluster(8, Clock.now())
      for (node, health) in suspects {
        site.cluster.machines[node].health = health
        site.cluster.accuse(node, Clock.now())
      }
    })

    scene()
  })
}

pub fn pause(time: Duration) { _ = tasks.sleep(time) }

// Has eight more users fail on the nodes, one node at a time, and waits for their cases to end.
pub fn suspect_again(nodes: [Str]) {
  change_site(site => for node in nodes { site.cluster.accuse(node, Clock.now()) })
  pause(12m)
}

// --- Commands ---

fn watch_command(options: Str, cap: Int) -> Text {
  "watch --cluster site --state state --cap {cap} {options}"
}

pub fn start_watch(options: Str = "", cap: Int = 3) -> HostProcess {
  start_command(watch_command(options, cap))
}

// This is for a watch that refuses to start.
pub fn run_watch(options: Str = "", cap: Int = 3) -> CommandResult {
  run_command(watch_command(options, cap))
}

pub fn stop(watch: HostProcess) {
  watch.signal(:term)
  expect watch.wait_for_exit(1m) == 0
}

pub fn run_status() -> CommandResult { run_command("status --state state") }

pub fn run_strikes(options: Str = "") -> CommandResult {
  run_command("strikes --state state {options}")
}

fn output_of(result: CommandResult) -> Text {
  expect result.exit_code == 0 and result.stderr == ""
  result.stdout
}

pub fn status_listed() -> Text { output_of(run_status()) }

pub fn strikes_listed(options: Str = "") -> Text { output_of(run_strikes(options)) }

pub fn evidence_listed(node: Str) -> Text {
  output_of(run_command("evidence {node} --state state"))
}

pub const no_strikes = "No node has a strike.\n"

pub fn without_times(log: Str) -> Text {
  log.lines().map(line => "{line.cut(' ').1 else ""}\n").join("")
}

// --- Tests ---

with Machines = Site()

test "rank lists the nodes under suspicion" with scenarios {
  with_program(() => {
    now = Clock.now().seconds()
    listing = "1 ann {now} failed n1,n2\n2 bob {now} failed n2\noops\n"
    Exec.register("site", Script { steps: [:stdout(listing)] })
    expect run_command("rank --cluster site") == CommandResult {
      stdout: "NODE  POINTS  FAILURES\nn2        40         2\nn1        20         1\n",
      stderr: "jobs: skipped 1 line, starting with line 3: expected ID USER ENDED OUTCOME NODES\n",
    }

    Exec.register("site", Script { steps: [:stdout(listing)], code: 3 })
    expect run_command("rank --cluster site")
      == CommandResult { exit_code: 1, stderr: "error: jobs: exit code 3\n" }
  })
}

// Each of the jobs is "USER OUTCOME NODES", and they end a second apart.
fn expect_ranking(jobs: Str, expected: Str) {
  with_program(() => {
    change_site(
      site => for index, line in jobs.lines() {
        [user, outcome, nodes] = line.words().list() else panic("a job has three words")
        site.cluster.end_job(user, outcome, nodes, Clock.now() - 5000s + 1s * index)
      }
    )

    expect run_command("rank --cluster site") == CommandResult { stdout: expected }
  })
}

fn completed(user: Str, count: Size) -> Text { "{user} completed n28,n29,n30,n31\n".repeat(count) }

// Each word has the nodes of one job.
fn failed(user: Str, placements: Str) -> Text {
  placements.words().map(nodes => "{user} failed {nodes}\n").join("")
}

const no_suspects = "No node is under suspicion.\n"

test "a user with a good record who breaks her code accuses no node" with scenarios {
  blocks = List.filled_by(7, block => {
    List.filled_by(4, at => "n{(4 * block + at).zero_pad(2)}").join(",")
  })

  broken = blocks.map(block => failed("ann", block).repeat(5)).join("")
  expect_ranking(completed("ann", 400) + broken, no_suspects)
}

test "a run is widespread from eight jobs, if no node was in half of them" with scenarios {
  (placements, expected) = each(
    (
      "a a a b b b c",
      """
        NODE  POINTS  FAILURES
        a        117         3
        b        117         3
        c         39         1

        """,
    ),
    ("a a a b b b c c", no_suspects),
    (
      "a a,b a a b b c c",
      """
        NODE  POINTS  FAILURES
        a        156         4
        b        117         3
        c         78         2

        """,
    ),
  )

  expect_ranking(completed("ann", 400) + failed("ann", placements), expected)
}

test "only a job that its own user completes ends a run" with scenarios {
  (between, expected) = each(
    (
      "ann completed z\n",
      """
        NODE  POINTS  FAILURES
        a        117         3
        b        117         3
        c         78         2

        """,
    ),
    ("ann canceled z\nbob completed z\n", no_suspects),
  )

  jobs = completed("ann", 400) + failed("ann", "a a a b") + between + failed("ann", "b b c c")
  expect_ranking(jobs, expected)
}

test "another user's failures accuse a node during a widespread run" with scenarios {
  mixed = ["b f,b a", "c f,c a", "d f,d g", "e f,e g"].map(placements => {
    failed("bob", "a") + failed("ann", placements)
  })

  expect_ranking(completed("ann", 400) + completed("bob", 400) + mixed.join(""), """
    NODE  POINTS  FAILURES
    a        156         4

    """)
}

test "a widespread run that has ended counts only in its user's record" with scenarios {
  earlier = completed("ann", 35) + failed("ann", "a a a b b b c c") + "ann completed z\n"
  expect_ranking(earlier + failed("ann", "a d"), """
    NODE  POINTS  FAILURES
    a         24         1
    d         20         1

    """)
}

test "a node that ruins every two-node job is a suspect, though single-node jobs complete there"
    with scenarios {
  users = ["ann", "bob", "cy", "dee"]
  records = users.map(user => "{user} completed p1,p2\n".repeat(80))
  ruined = users.map(user => {
    failed(user, "a,p1") + "eve completed a\n".repeat(2) + "{user} completed p1,p2\n".repeat(2)
  })

  expect_ranking(records.join("") + ruined.join(""), """
    NODE  POINTS  FAILURES
    a        156         4

    """)
}

// Only the second score has b and d, and there bob has no record. The first is the higher for c.
// Dee's run is widespread only with her single-node jobs.
test "a node has the higher of its two scores, and runs go by all jobs" with scenarios {
  jobs = completed("ann", 80)
    + "bob completed p1\n".repeat(80)
    + completed("cy", 80)
    + completed("dee", 80)
    + failed("bob", "b,p1")
    + "eve completed b\n".repeat(2)
    + failed("ann", "c,p1")
    + failed("cy", "c d,p1")
    + "eve completed d,p1\neve completed d\n"
    + failed("dee", "e,f e,f e,f g g h h i")
    + "eve completed p1,p2\n".repeat(8)

  expect_ranking(jobs, """
    NODE  POINTS  FAILURES
    c         78         2
    b         20         1
    d         19         1

    """)
}

test "rank counts a job once, and none that's canceled, too old, in the future or unreadable"
    with scenarios {
  with_program(() => {
    ended = Clock.now().seconds() - 100
    listing = """
      1 ann {ended} failed a
      1 ann {ended} failed a
      2 bob {ended} failed b,b
      2 cy {ended + 1} failed b
      3 dee {ended} cancelled c
      4 eve {ended + 1000} failed d
      5 fay {ended - 4000} failed e
      6 gus {ended} lost f
      """

    Exec.register("site", Script { steps: [:stdout(listing)] })
    expect run_command("rank --cluster site --window 1h") == CommandResult {
      stdout: "NODE  POINTS  FAILURES\nb         40         2\na         20         1\n",
      stderr: "jobs: skipped 2 lines, starting with line 6: the job ends in the future\n",
    }
  })
}
