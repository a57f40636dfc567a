// A Site plays whole investigations against a fake cluster, a round each minute, and has the
// referee and the keepers judge each round. The tests that use it are in stories/, by topic.
import random
import ./fake_cluster { FakeCluster, Health }
import ./gatekeeper { Gatekeeper }
import ./referee { Referee }
import ./report
import ./runs_model
import ./scorekeeper { Scorekeeper }
import ./survey

pub data Site {
  finder: Finder,
  cluster: FakeCluster,
  now: Moment,
  started: Moment,  // when the latest watch did
  running: List<Order> = [],
  news: List<News> = [],                     // from the whole story, across restarts
  has_passed_last: Map<Text, Bool> = Map(),  // for each node that has been in a test
  referee: Referee = Referee {},
  scorekeeper: Scorekeeper,
  gatekeeper: Gatekeeper = Gatekeeper {},
}

pub fn policy_with(cap: Size) -> Policy {
  Policy {
    cap,
    threshold: 150,
    window: 72h,
    patience: 2h,
    partner_wait: 10m,
    max_down: 30m,
    strike_life: 168h,
    repeat_holds: cap,
    return_after: none,
  }
}

pub fn Site.new(cap: Size = 3) -> Site {
  now = Moment.from_seconds(1_800_000_000)
  Site {
    finder: Finder(policy_with(cap), Records {}, now),
    cluster: FakeCluster(12, now),
    now,
    started: now,
    scorekeeper: Scorekeeper { max_holds: cap },
  }
}

pub fn Site.with_two_strikes(nodes: [Str], policy: Policy) -> Site {
  var site = Site(cap: 7)
  site.restart(policy)
  for _ in 0..2 {
    for node in nodes { site.try_out(node) }
  }

  site.cluster.commands.clear()
  site
}

// --- What happens at the site ---

pub fn Site.accuse(edit self, node: Str, health: Health) {
  @now += 1s
  @cluster.machines[node].health = health
  @cluster.accuse(node, @now)
}

// Suspects the node, and lets its case run to the end.
pub fn Site.try_out(edit self, node: Str, health: Health = :good) {
  @accuse(node, health)
  @run(20)
}

// The user's record is as good as any, so a failure of hers is worth the most points.
pub fn Site.earn_good_record(edit self) {
  for _ in 0..400 { @cluster.end_job("ann", "completed", "n11", @now) }
}

pub fn Site.fail_jobs(edit self, nodes: Str, count: Int) {
  @now += 1s
  for _ in 0..count { @cluster.end_job("ann", "failed", nodes, @now) }
}

pub fn Site.give_jobs(edit self, except: [Str]) {
  for name, edit machine in @cluster.machines {
    if not except.has(name) { machine.jobs = 1 }
  }
}

// Lets time pass, and then has every node earn its trust again.
pub fn Site.wait(edit self, time: Duration) {
  @now += time
  for _ in 0..3 {
    @cluster.end_job("bob", "completed", @cluster.machines.keys().join(","), @now)
  }
}

// Kills the watch, with the commands that it has running, and starts another. That has the same
// policy, and the records that were saved, unless it's given others.
pub fn Site.restart(edit self, policy: Policy? = none, records: Records? = none) {
  while @running.pop() is some(order) { @cluster.abandon(words_of(order)) }
  saved = json.encode(records else @finder.records())
  @finder = Finder(policy else @finder.policy, json.decode_saved<Records>(saved), @now)
  @started = @now
  @scorekeeper.life = @finder.policy.strike_life
  @scorekeeper.max_holds = @finder.policy.repeat_holds
  @gatekeeper.see_restart(@finder.policy.return_after)
}

// --- Rounds ---

pub fn Site.run(edit self, rounds: Int) {
  for _ in 0..rounds {
    @start_round()
    while not @running.is_empty() { @finish(0) }
    @expect_cap_is_kept()
  }
}

// With `is_overtaken`, the running orders finish after the survey is taken and before it's read.
pub fn Site.start_round(edit self, is_overtaken: Bool = false) {
  @now += 1m
  var history = History.new()
  _ = history.add_listing(@cluster.job_lines, @now)
  @finder.note_jobs(history)
  history.forget_before(@now - @finder.policy.window)
  (seen, running) = (survey.parse(@cluster.node_lines()), copy @running)
  in_service = @cluster.machines.keys().filter(node => {
    @cluster.machines[node].state == "up" and not @cluster.machines[node].is_in_use
  })

  in_use = @cluster.machines.keys().filter(node => @cluster.machines[node].is_in_use)
  (drained, earlier_commands) = (@cluster.drained(), @cluster.commands.size)
  while is_overtaken and not @running.is_empty() { @finish(0) }
  for node in in_service {
    @referee.see_in_service(node)
    @scorekeeper.see_up(node)
    @gatekeeper.see_in_service(node)
  }

  @finder.plan(history, seen, running, @now)
  for news in @finder.take_news() {
    if news is :recruited(partner, _) { @expect_trusted(partner) }
    if news is :opened(case) { @expect_fair_evidence(case) }
    @keep_score(news)
    @news.push(news)
  }

  for order in @finder.bench.orders {
    @referee.see_command(words_of(order), @scorekeeper.owes_reboot(words_of(order)[1]))
    @scorekeeper.see_command(words_of(order))
    @cluster.begin(words_of(order))
    @running.push(order)
  }

  @gatekeeper.see_round(drained, in_use, @cluster.commands[earlier_commands..], @now)
  @expect_true_records()
}

pub fn Site.finish(edit self, at: Int) {
  order = @running.remove(at)
  if order is :pair_test(first, second) and not @cluster.can_run(words_of(order)) {
    @cluster.abandon(words_of(order))
    return @finder.note_blocked_test(first, second, @now)
  }

  has_passed = @cluster.finish(words_of(order))
  if order is :pair_test(first, second) {
    for node in [first, second] { @has_passed_last[node] = has_passed }
  }

  @referee.see_result(words_of(order), has_passed)
  @scorekeeper.see_result(words_of(order), has_passed)
  @finder.record(order, Run { has_passed, ended: @now, took: 1m, note: "" })
  @news.append(@finder.take_news())
}

fn words_of(order: Order) -> List<Text> {
  match order {
    :drain(node) => ["drain", node]
    :resume(node) => ["resume", node]
    :reboot(node) => ["reboot", node]
    :pair_test(first, second) => ["test", first, second]
  }
}

// --- What a test can look at ---

pub fn Site.cases(self) -> Casebook { @finder.casebook() }

pub fn Site.commands(self) -> Text { @cluster.commands.join(", ") }

pub fn Site.endings(self) -> Text {
  var endings = List<Text>()
  @cases().each_closed(closed => endings.push("{closed.case.node} {closed.ending}"))
  endings.sorted().join(", ")
}

pub fn Site.replaced(self) -> List<Node> {
  @news.filter_map(news => if news is :replaced(node, _, _) { copy node } else { none })
}

pub fn Site.strikes(self) -> Text {
  @finder.strike_counts(@now).map((node, count) => "{node} {count}").sorted().join(", ")
}

// --- Checks on every round ---

fn Site.keep_score(edit self, news: News) {
  match news {
    :opened(case) => {
      users: List<Text> = match case.reason {
        :failed_jobs(evidence) => evidence.failures.map(failure => copy failure.user)
        else => []
      }

      @scorekeeper.see_opened(case.node, users, @now)
    }
    :closed(closed) => {
      @scorekeeper.see_closed(closed.case.node, closed.ending.name, closed.ending.is_held, @now)
      if closed.ending.is_held {
        node = closed.case.node
        @referee.see_held(node)
        @gatekeeper.see_held(node, closed.ending.name, @referee.convicted.has(node))
        @expect_conviction_is_told(closed)
      }
    }
    else => {}
  }
}

// The operator is told of a conviction just if it stands. A failed reboot is reason enough by
// itself, and a hold for records that were lost can't know of one.
fn Site.expect_conviction_is_told(self, closed: Closed) {
  if closed.ending is :reboot_failed | :unrecorded { return }
  (node, records) = (closed.case.node, @finder.records())
  (status, evidence) = (report.status(records), report.evidence(records, node))
  lines: List<Text> = [
    report.news(:closed(closed), @now),
    status.lines().first_where(line => line.starts_with("{node} ")) else "",
    evidence.lines().last() else "",
  ]

  for line in lines {
    expect line.contains("held for repair")
      and line.contains("convicted") == @referee.convicted.has(node)
  }
}

fn Site.jobs_in_window(self) -> List<runs_model.ListedJob> {
  since = (@now - @finder.policy.window).seconds()
  runs_model.read_listing(@cluster.job_lines).filter(job => job.ended >= since)
}

// A user with fewer than eight failures is never the one to blame for them.
fn Site.expect_trusted(self, partner: Node) {
  jobs = @jobs_in_window()
  failed = jobs.filter(job => job.outcome == "failed")
  telling = jobs.filter(job => {
    job.nodes.has(partner)
      and (job.outcome == "completed" or failed.count(other => other.user == job.user) < 8)
  })

  expect telling.sorted_by(job => job.ended).last_items(3).map(job => job.outcome)
    == ["completed", "completed", "completed"]
}

// The jobs that README.md lets count against their nodes, as the case against `suspect` opens.
fn Site.accusing_jobs(self, suspect: Node) -> List<runs_model.ListedJob> {
  records = @finder.records()
  closed_cases = records.past + records.held.values()
  runs_model.accusing_jobs(@jobs_in_window(), job => job.nodes.any(node => {
    @finder.bench.survey.state(node) is :unavailable
      or records.open.any(case => case.node == node and node != suspect)
      or closed_cases.any(closed => {
        closed.case.node == node
          and (closed.ending.is_held or closed.case.is_convicted())
          and job.ended <= closed.at.seconds()
      })
  }))
}

fn Site.expect_fair_evidence(self, case: Case) {
  :failed_jobs(evidence) = case.reason else return
  accusing = @accusing_jobs(case.node).filter(job => job.nodes.has(case.node))
  expect evidence.points >= @finder.policy.threshold and evidence.failure_count <= accusing.size
  expect evidence.failures.all(failure => accusing.any(job => job.id == failure.job))
}

// Each withdrawn node is either counted or held, and is held as convicted only if it was.
fn Site.expect_true_records(self) {
  records = @finder.records()
  for node in @referee.withdrawn { expect records.seats.has(node) != records.held.has(node) }

  // A hold lasts until its node is seen in service.
  expect records.held.keys().sorted() == @gatekeeper.held.keys().sorted()

  // No node is in two cases, so no result can go to two.
  in_cases = records.open.flat_map(case => case.nodes())
  expect Set.of(in_cases).size == in_cases.size

  for node, closed in records.held {
    if closed.ending is :convicted { expect @referee.convicted.has(node) }
    if closed.ending is :reboot_failed { expect @referee.rebooted.get(node) == false }
  }

  counts = @finder.strike_counts(@now)
  for node in @cluster.machines.keys() {
    expect (counts.get(node) else 0) == @scorekeeper.strikes(node, @now)
  }
}

pub fn Site.expect_cap_is_kept(self) {
  expect @cluster.drained().count(node => not @finder.bench.held.has(node)) <= @finder.policy.cap
}

// --- Moves, for generated stories ---

pub type Index = Int where 0 <= it < 8
pub type Cap = Size where 3 <= it <= 7

// Eve's jobs always fail. Each stranger runs only one.
pub type User = ann | bob | stranger | eve

// Long enough to outlast a reboot, a case's patience and the window.
pub table Pause | length: Duration {
  short         | 40m
  medium        | 3h
  long          | 80h
}

// The next watch's --return-after.
pub type ReturnAfter = as_before | left_out | minutes(Minutes)

pub type Minutes = Int where 1 <= it < 8

pub type Move =
  | rounds(Index)
  | round_left_running(is_overtaken: Bool)
  | finish(Index)
  | lose(Index)
  | accuse(Index, Health)
  | set_health(Index, Health)
  | start_job(Index)
  | end_job(Index)
  | list_job(User, Index, Index)
  | break_drain(Index)
  | take_out(Index)
  | end_outage(Index)
  | put_back(Index)
  | pause(Pause)
  | restart(ReturnAfter)

pub fn Site.play(edit self, move: Move) {
  match move {
    :rounds(count) => @run(count + 1)
    :round_left_running(is_overtaken) => @start_round(is_overtaken)
    :finish(at) => if at < @running.size { @finish(at) }
    :lose(at) => if at < @running.size { @cluster.abandon(words_of(@running.remove(at))) }
    :accuse(at, health) => {
      @cluster.accuse("n{at}", @now)
      @cluster.machines["n{at}"].health = health
    }
    :set_health(at, health) => @cluster.machines["n{at}"].health = health
    :start_job(at) => {
      edit machine = @cluster.machines["n{at}"]
      if machine.state == "up" { machine.jobs += 1 }
    }
    :end_job(at) => @cluster.machines["n{at}"].jobs = 0
    :list_job(user, from, to) => @list_job(user, min(from, to), max(from, to))
    :break_drain(at) => @cluster.machines["n{at}"].can_drain = false
    :take_out(at) => @cluster.machines["n{at}"].take_out()
    :end_outage(at) => @cluster.machines["n{at}"].end_outage()
    :put_back(at) => @cluster.machines["n{at}"].state = "up"
    :pause(pause) => @now += pause.length
    :restart(return_after) => {
      wait: Duration? = match return_after {
        :as_before => @finder.policy.return_after
        :left_out => none
        :minutes(count) => 1m * count
      }

      @restart(Policy { ..@finder.policy, return_after: wait })
    }
  }
}

// A job ends on a block of nodes, and has failed if any of them is bad.
pub fn Site.list_job(edit self, user: User, first: Index, last: Index) {
  nodes = List.filled_by(last + 1 - first, at => "n{first + at}")
  has_failed = user is :eve or nodes.any(node => @cluster.machines[node].health is not :good)
  name: Text = if user is :stranger { "user{@cluster.job_count}" } else { user.name }
  @cluster.end_job(name, if has_failed { "failed" } else { "completed" }, nodes.join(","), @now)
}

// Plays the moves, and then rounds alone until no node is withdrawn.
pub fn Site.play_to_the_end(edit self, moves: [Move]) {
  var may_be_convicted = Set<Text>()
  for move in moves {
    if move is :accuse(at, health) | :set_health(at, health) {
      if health is not :good { may_be_convicted.add("n{at}") }

      // The rule for a conviction can't see through a partner that recovers by itself.
      if health is :good and @cluster.machines["n{at}"].health is not :good {
        for case in @cases().open {
          if case.partner == "n{at}" { may_be_convicted.add(case.node) }
        }
      }
    }

    @play(move)
    @expect_cap_is_kept()
  }

  @run_to_the_end(may_be_convicted)
}

pub fn Site.run_to_the_end(edit self, may_be_convicted: Set<Text>) {
  for _, edit machine in @cluster.machines {
    machine.jobs = 0
    machine.can_drain = true
  }

  for _ in 0..100 {
    @run(2)
    if @finder.bench.seats.is_empty() { break }
    if @finder.bench.orders.is_empty() { @now += 20m }
  }

  expect @cases().open.is_empty() and @finder.bench.seats.is_empty()
  expect @cluster.drained().all(node => @finder.bench.held.has(node))
  @cases().each_closed(closed => {
    expect closed.ending is not :unrecorded
    if closed.case.is_convicted() { expect may_be_convicted.has(closed.case.node) }
  })
}

pub fn drawn_job(edit rng: random.Rng) -> Move {
  first = rng.below(8)
  user = if rng.below(10) == 0 { User.eve } else { User.all[rng.below(3)] }
  :list_job(user, first, min(first + rng.below(4), 7))
}

// Most moves are rounds and jobs, so that cases get far between the upsets.
pub fn drawn_move(edit rng: random.Rng) -> Move {
  (at, health) = (rng.below(8), Health.all[rng.below(Health.all.size)])
  match rng.below(41) {
    0..=4 => :rounds(rng.below(3))
    5..=11 => :round_left_running(rng.below(2) == 0)
    12..=15 => :finish(rng.below(2))
    16..=25 => drawn_job(edit rng)
    26 => :lose(rng.below(2))
    27 => :accuse(at, health)
    28 | 29 => :set_health(at, if rng.below(2) == 0 { :good } else { health })
    30 => :start_job(at)
    31 | 32 => :end_job(at)
    33 => :take_out(at)
    34 | 35 => :end_outage(at)
    36 | 37 => :put_back(at)
    38 => :pause(if rng.below(8) == 0 { :long } else { Pause.all[rng.below(2)] })
    39 => :break_drain(at)
    else => :restart(:as_before)
  }
}
