// A cluster for tests. It knows which nodes are really bad, and fails the test at any command that
// would do harm.
pub type Health =
  | good
  | needs_reboot
  | broken
  | fails_to_reboot  // It's broken, and its reboot ends with an error.
  | dies_on_reboot   // The same, and that leaves it unavailable.

pub data Machine {
  state: Text = "up",
  state_before_outage: Text = "up",
  jobs: Int = 0,
  health: Health = :good,
  is_in_use: Bool = false,
  can_drain: Bool = true,
  can_be_tested: Bool = true,
}

pub fn Machine.take_out(edit self) {
  if @state != "unavailable" { @state_before_outage = replace(edit @state, "unavailable") }
}

pub fn Machine.end_outage(edit self) {
  if @state == "unavailable" { @state = @state_before_outage }
}

pub data FakeCluster {
  machines: Map<Text, Machine>,
  job_lines: Text = "",
  job_count: Int = 0,
  commands: List<Text> = [],
  leaves_out_unavailable: Bool = false,  // from its listing of the nodes
}

// The nodes are n0, n1 and so on, and each has lately completed three jobs.
pub fn FakeCluster.new(size: Int, now: Moment) -> FakeCluster {
  var cluster = FakeCluster { machines: Map() }
  for at in 0..size { cluster.machines["n{at}"] = Machine {} }
  for _ in 0..3 {
    cluster.end_job("ann", "completed", cluster.machines.keys().join(","), now - 1m)
  }

  cluster
}

pub fn FakeCluster.end_job(edit self, user: Str, outcome: Str, nodes: Str, now: Moment) {
  @job_count += 1
  @job_lines.add("{@job_count} {user} {now.seconds()} {outcome} {nodes}\n")
}

// Eight new users have a job fail on these nodes, which is just enough to pass the threshold.
pub fn FakeCluster.accuse(edit self, nodes: Str, now: Moment) {
  for _ in 0..8 { @end_job("user{@job_count}", "failed", nodes, now) }
}

pub fn FakeCluster.node_lines(self) -> Text {
  var lines = ""
  for name, machine in @machines {
    if @leaves_out_unavailable and machine.state == "unavailable" { continue }
    lines.add("{name} {machine.state} {machine.jobs}\n")
  }

  lines
}

pub fn FakeCluster.drained(self) -> List<Text> {
  @machines.keys().filter(name => @machines[name].state == "drained")
}

// Starts a command, such as ["test", "n1", "n2"].
pub fn FakeCluster.begin(edit self, words: [Text]) {
  @commands.push(words.join(" "))
  for name in words[1..] {
    edit machine = @machines[name]
    expect machine.state != "unavailable" and not machine.is_in_use
    match words[0] {
      "test" | "reboot" => expect machine.state == "drained" and machine.jobs == 0
      else => {}
    }

    machine.is_in_use = true
  }
}

pub fn FakeCluster.can_run(self, words: [Text]) -> Bool {
  words[0] != "test" or words[1..].all(name => @machines[name].can_be_tested)
}

// Ends a command, and returns whether it succeeded.
pub fn FakeCluster.finish(edit self, words: [Text]) -> Bool {
  @abandon(words)
  edit machine = @machines[words[1]]
  match words[0] {
    "test" => return words[1..].all(name => @machines[name].health is :good)
    "reboot" => {
      if machine.health is :needs_reboot { machine.health = :good }
      if machine.health is :dies_on_reboot { machine.take_out() }
      return machine.health is :good | :broken
    }
    "drain" if not machine.can_drain => return false
    "drain" => if machine.state == "up" { machine.state = "drained" }
    else => if machine.state == "drained" { machine.state = "up" }
  }

  true
}

// Ends a command before it has had any effect.
pub fn FakeCluster.abandon(edit self, words: [Text]) {
  for name in words[1..] { @machines[name].is_in_use = false }
}
