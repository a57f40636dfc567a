// Chooses the helpers of each case, which are its partner and its witness, and replaces one that
// holds up its test. A helper can do that by being slow to drain, or by being in a blocked test,
// which is one whose command can't run. None of this is saved, so a restart forgets it.
import ./bench { Bench, is_up, keeps_every_node }
import ./casebook { Casebook }
import ./cases { Case, Run, Step, Trial }
import ./nodes { Node }
import ./survey { Survey }
import ./suspicion { Standing }

// A blocked test may be the suspect's fault, so a case drops only this many helpers for one.
const max_blocked_test_drops = 3

// Returns the nodes that can't be helpers, whatever their jobs say: those that the operator has
// `reclaimed` from a case, and those whose last test failed within the window.
pub fn barred_nodes(book: Casebook, reclaimed: [Node], window: Duration, now: Moment) -> Set<Node> {
  var barred = Set.of(reclaimed)
  for node, run in latest_runs(book) {
    if not run.has_passed and now - run.ended <= window { barred.add(node) }
  }

  barred
}

// Returns the last pair test that each node was in.
fn latest_runs(book: Casebook) -> Map<Node, Run> {
  var trials = List<Trial>()
  book.each_case(case => trials.append(case.trials()))

  var latest = Map<Node, Run>()
  for trial in trials.sorted_by(trial => trial.run.ended) {
    latest[trial.first] = trial.run
    latest[trial.second] = trial.run
  }

  latest
}

// Returns the nodes that are known to be good. Those without strikes come first, and then those
// that will drain soonest.
pub fn trusted_nodes(
  standings: [Standing],
  threshold: Int,
  barred: Set<Node>,
  strikes: Map<Node, Int>,
  seen: Survey,
) -> List<Node> {
  var ranked = List<(Bool, Size, Node)>()
  for Standing { node, suspicion, is_trusted } in standings {
    if not is_trusted or suspicion.points >= threshold or barred.has(node) { continue }
    status = seen.nodes.get(node) else continue
    ranked.push((strikes.has(node), status.jobs, node))
  }

  ranked.sorted().map(((_, _, node)) => node)
}

// What a helper is being waited for.
pub type Delay = drain | jobs | blocked_test

// The case's next test, with the first and the latest of the tries that couldn't run.
data BlockedTest { helper: Node, first_try: Moment, latest_try: Moment }

// A replaced helper keeps its seat until it's back in service, so its place may stay empty for
// some rounds. `step` is the test that the place is in.
data Vacancy { step: Step, delay: Delay, since: Moment }

// There's one for each open case.
pub type Roster {
  wait: Duration,  // --partner-wait
  chosen_at: Map<Node, Moment> = Map(),
  replaced: Set<Node> = Set(),
  vacancy: Vacancy? = none,
  blocked_test: BlockedTest? = none,
  blocked_test_drops: Int = 0,
}
  claim @blocked_test_drops <= 3

pub fn Roster.new(wait: Duration) -> Roster { Roster { wait } }

fn Roster.has_waited(self, since: Moment, until: Moment) -> Bool { until - since >= @wait }

// Withdraws a helper for the step if the case lacks one and there's room, and returns it.
pub fn Roster.fill_place(
  edit self,
  edit case: Case,
  step: Step,
  trusted: [Node],
  edit bench: Bench,
  now: Moment,
) -> Node? {
  claim keeps_every_node(old bench, bench) and identical(bench.orders, old bench.orders)
  claim identical(bench.held, old bench.held)

  if not needs_helper(case, step, bench) { return none }
  edit place = if step is :test_suspect { case.partner } else { case.witness }
  if place is not none { return none }

  // The idle node that a place was emptied for may have been taken since, and no other may come. So
  // after another wait, the place is filled like any other.
  if @vacancy is some(vacancy) and @has_waited(vacancy.since, now) { @vacancy = none }

  helper = try @choose(step, trusted, bench)
  if not bench.withdraw(helper) { return none }
  place = helper
  @chosen_at[helper] = now
  @vacancy = none
  @clear_blocked_test()
  helper
}

// The suspect may take a day to drain, and no good node is kept waiting for that.
fn needs_helper(case: Case, step: Step, bench: Bench) -> Bool {
  step is :check_partner or (step is :test_suspect and bench.is_ready(case.node))
}

// The node is in service and hasn't been replaced in this case. It has no jobs, if the slow helper
// had only its jobs to finish.
spec fn may_replace(node: Node, delay: Delay, roster: Roster, bench: Bench) -> Bool {
  bench.survey.nodes.get(node) is some(status)
    and status.state is :up
    and not (delay is :jobs and status.jobs > 0)
    and not (bench.seats.has(node) or bench.held.has(node) or roster.replaced.has(node))
}

// Returns the helper for a step, from the trusted nodes, which are in order of preference.
fn Roster.choose(self, step: Step, trusted: [Node], bench: Bench) -> Node? {
  claim if result is some(node) { trusted.has(node) }

  // While a place is kept for a replacement, it goes only to a node that may replace the slow one.
  claim if @vacancy is some(vacancy) and vacancy.step == step and result is some(node) {
    may_replace(node, vacancy.delay, self, bench)
  }

  if @vacancy is some(vacancy) and vacancy.step == step {
    return @replacement(vacancy.delay, trusted, bench)
  }

  trusted.first_where(node => bench.is_in_service(node) and not @replaced.has(node))
    else trusted.first_where(node => bench.is_in_service(node))
}

// A helper that has only its jobs to finish isn't swapped for a node that might take even longer.
fn Roster.replacement(self, delay: Delay, trusted: [Node], bench: Bench) -> Node? {
  trusted.first_where(node => {
    bench.is_in_service(node)
      and not @replaced.has(node)
      and (delay is not :jobs or bench.survey.nodes[node].jobs == 0)
  })
}

pub fn Roster.note_blocked_test(edit self, helper: Node, now: Moment) {
  first_try = @blocked_test?.first_try else now
  @blocked_test = BlockedTest { helper, first_try, latest_try: now }
}

pub fn Roster.clear_blocked_test(edit self) { @blocked_test = none }

// Takes at most one helper out of the case, and returns it and why. This doesn't wait for room
// under the cap, since the helper's own seat may be the only one to be had. `waiting_since` is when
// the case began to wait for its next test.
pub fn Roster.drop_late_helper(
  edit self,
  edit case: Case,
  trusted: [Node],
  bench: Bench,
  waiting_since: Moment,
  now: Moment,
) -> (Node, Delay)? {
  for helper in case.helpers() {
    delay = @let_go(helper, case, trusted, bench, waiting_since, now) else continue
    case.lose_helper(helper)
    return (helper, delay)
  }

  none
}

// The helper's test was still blocked `wait` after it first was, and the case hasn't yet dropped
// three for that.
spec fn is_blocked_too_long(helper: Node, roster: Roster) -> Bool {
  roster.blocked_test is some(blocked)
    and blocked.helper == helper
    and blocked.latest_try - blocked.first_try >= roster.wait
    and roster.blocked_test_drops < 3
}

// Gives up on a helper if it's holding up its test and another node would do, and returns why.
fn Roster.let_go(
  edit self,
  helper: Node,
  case: Case,
  trusted: [Node],
  bench: Bench,
  waiting_since: Moment,
  now: Moment,
) -> Delay? {
  spec is_late = now - waiting_since >= old @wait
    and (if (old @chosen_at).get(helper) is some(at) { now - at >= old @wait })
  spec is_blocked = is_blocked_too_long(helper, old self)
  spec cause = if is_up(helper, bench.survey) {
    Delay.drain
  } else if is_blocked {
    Delay.blocked_test
  } else {
    Delay.jobs
  }

  claim (result is not none)
    == (is_late
      and test_for_replacement(helper, case, bench) is not none
      and bench.survey.nodes.get(helper) is some(status)
      and (status.state is :up or (status.state is :drained and (status.jobs > 0 or is_blocked)))
      and any node in trusted { may_replace(node, cause, old self, bench) })
  claim if result is some(given) {
    given == cause
      and @replaced.has(helper)
      and test_for_replacement(helper, case, bench) is some(step)
      and @vacancy == Vacancy { step, delay: cause, since: now }
  }

  claim @blocked_test_drops
    == old @blocked_test_drops + if result is some(:blocked_test) { 1 } else { 0 }

  delay = try @delay_of(helper, bench.survey, waiting_since, now)
  step = try test_for_replacement(helper, case, bench)
  if @replacement(delay, trusted, bench) is none { return none }
  if delay is :blocked_test { @blocked_test_drops += 1 }
  @replaced.add(helper)
  @vacancy = Vacancy { step, delay, since: now }
  delay
}

// Returns what the helper is holding up its test with, if it has had its wait. A blocked test also
// has to have been tried again after a wait of its own, since its cause may have passed.
fn Roster.delay_of(self, helper: Node, seen: Survey, waiting_since: Moment, now: Moment) -> Delay? {
  since = max(@chosen_at.get(helper) else waiting_since, waiting_since)
  if not @has_waited(since, now) { return none }

  is_blocked = @blocked_test is some(blocked)
    and blocked.helper == helper
    and @has_waited(blocked.first_try, blocked.latest_try)

  match seen.state(helper) {
    :up => :drain
    :drained if is_blocked and @blocked_test_drops < max_blocked_test_drops => :blocked_test
    :drained if not seen.is_idle(helper) => :jobs
    else => none
  }
}

// Returns the test that the helper's replacement would run. It's no use without one.
fn test_for_replacement(helper: Node, case: Case, bench: Bench) -> Step? {
  var without = copy case
  without.lose_helper(helper)
  step = without.next_step()
  if needs_helper(case, step, bench) { step } else { none }
}
