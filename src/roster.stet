// Chooses the partners of one case, and says when one is too slow to drain or can't be tested. Here
// a witness counts as a partner. None of this is saved, so a restart forgets it.
import ./bench { Bench, is_up, keeps_every_node }
import ./casebook { Casebook }
import ./cases { Case, Run, Step, Trial }
import ./nodes { Node }
import ./survey { Survey }
import ./suspicion { Standing }

// A test that can't run may be the suspect's fault, so a case lets only this many partners go for
// it.
const max_untestable = 3

// Returns the nodes that can't be helpers, whatever their jobs say: those that the operator has
// `reclaimed` from a case, and those whose last test failed within the window.
pub fn barred_nodes(book: Casebook, reclaimed: [Node], window: Duration, now: Moment) -> Set<Node> {
  var barred = Set.of(reclaimed)
  for node, run in latest_runs(book) {
    if not run.has_passed and now - run.ended <= window { barred.add(node) }
  }

  barred
}

// Returns the last pair test that each node was in.
fn latest_runs(book: Casebook) -> Map<Node, Run> {
  var trials = List<Trial>()
  book.each_case(case => trials.append(case.trials()))

  var latest = Map<Node, Run>()
  for trial in trials.sorted_by(trial => trial.run.ended) {
    latest[trial.first] = trial.run
    latest[trial.second] = trial.run
  }

  latest
}

// Returns the nodes that are known to be good. Those without strikes come first, and then those
// that will drain soonest.
pub fn trusted_nodes(
  standings: [Standing],
  threshold: Int,
  barred: Set<Node>,
  strikes: Map<Node, Int>,
  seen: Survey,
) -> List<Node> {
  var ranked = List<(Bool, Size, Node)>()
  for Standing { node, suspicion, is_trusted } in standings {
    if not is_trusted or suspicion.points >= threshold or barred.has(node) { continue }
    status = seen.nodes.get(node) else continue
    ranked.push((strikes.has(node), status.jobs, node))
  }

  ranked.sorted().map(((_, _, node)) => node)
}

// What a partner is being waited for.
pub type Delay = drain | jobs | blocked_test

// When the case's next test, with this partner, first couldn't run, and when it last couldn't.
data Blockage { partner: Node, first: Moment, latest: Moment }

// A replaced partner keeps its seat until it's back in service, so its place may stay empty for
// some rounds. `step` is the test that the place is in.
data Vacancy { step: Step, delay: Delay, since: Moment }

// There's one for each open case.
pub type Roster {
  wait: Duration,  // --partner-wait
  chosen_at: Map<Node, Moment> = Map(),
  replaced: Set<Node> = Set(),
  vacancy: Vacancy? = none,
  blockage: Blockage? = none,
  untestable_count: Int = 0,  // the partners that were let go for a blockage
}
  claim @untestable_count <= 3

pub fn Roster.new(wait: Duration) -> Roster { Roster { wait } }

// Withdraws a helper for the step if the case lacks one and there's room, and returns it.
pub fn Roster.fill_place(
  edit self,
  edit case: Case,
  step: Step,
  trusted: [Node],
  edit bench: Bench,
  now: Moment,
) -> Node? {
  claim keeps_every_node(old bench, bench) and identical(bench.orders, old bench.orders)
  claim identical(bench.held, old bench.held)

  if not needs_helper(case, step, bench) { return none }
  edit place = if step is :test_suspect { case.partner } else { case.witness }
  if place is not none { return none }

  // The idle node that a place was emptied for may have been taken since, and no other may come. So
  // after another wait, the place is filled like any other.
  if @vacancy is some(vacancy) and now - vacancy.since >= @wait { @vacancy = none }

  helper = try @choose(step, trusted, bench)
  if not bench.withdraw(helper) { return none }
  place = helper
  @chosen_at[helper] = now
  @vacancy = none
  @end_blockage()
  helper
}

// The suspect may take a day to drain, and no good node is kept waiting for that.
fn needs_helper(case: Case, step: Step, bench: Bench) -> Bool {
  step is :check_partner or (step is :test_suspect and bench.is_ready(case.node))
}

// The node is in service and hasn't been replaced in this case. It has no jobs, if the slow partner
// had only its jobs to finish.
spec fn may_replace(node: Node, delay: Delay, roster: Roster, bench: Bench) -> Bool {
  bench.survey.nodes.get(node) is some(status)
    and status.state is :up
    and not (delay is :jobs and status.jobs > 0)
    and not (bench.seats.has(node) or bench.held.has(node) or roster.replaced.has(node))
}

// Returns the partner for a step, from the trusted nodes, which are in order of preference.
fn Roster.choose(self, step: Step, trusted: [Node], bench: Bench) -> Node? {
  claim if result is some(node) { trusted.has(node) }

  // While a place is kept for a replacement, it goes only to a node that may replace the slow one.
  claim if @vacancy is some(vacancy) and vacancy.step == step and result is some(node) {
    may_replace(node, vacancy.delay, self, bench)
  }

  if @vacancy is some(vacancy) and vacancy.step == step {
    return @replacement(vacancy.delay, trusted, bench)
  }

  trusted.first_where(node => bench.is_in_service(node) and not @replaced.has(node))
    else trusted.first_where(node => bench.is_in_service(node))
}

// A partner that has only its jobs to finish isn't swapped for a node that might take even longer.
fn Roster.replacement(self, delay: Delay, trusted: [Node], bench: Bench) -> Node? {
  trusted.first_where(node => {
    bench.is_in_service(node)
      and not @replaced.has(node)
      and (delay is not :jobs or bench.survey.nodes[node].jobs == 0)
  })
}

pub fn Roster.note_blockage(edit self, partner: Node, now: Moment) {
  @blockage = Blockage { partner, first: @blockage?.first else now, latest: now }
}

pub fn Roster.end_blockage(edit self) { @blockage = none }

// Takes at most one late helper out of the case, and returns it and why. This doesn't wait for room
// under the cap, since the helper's own seat may be the only one to be had.
pub fn Roster.drop_late_helper(
  edit self,
  edit case: Case,
  trusted: [Node],
  bench: Bench,
  waiting_since: Moment,
  now: Moment,
) -> (Node, Delay)? {
  for helper in case.helpers() {
    if now - max(@chosen_at.get(helper) else waiting_since, waiting_since) < @wait { continue }

    // A replacement is no use unless it has a test to run.
    var without = copy case
    without.lose_helper(helper)
    step = without.next_step()
    if needs_helper(case, step, bench)
        and @let_go(helper, step, trusted, bench, @wait, now) is some(delay) {
      case = without
      return (helper, delay)
    }
  }

  none
}

// The partner's test still couldn't run `wait` after it first couldn't, and the case hasn't yet let
// three go for that.
spec fn is_untestable(partner: Node, roster: Roster, wait: Duration) -> Bool {
  roster.blockage is some(blockage)
    and blockage.partner == partner
    and blockage.latest - blockage.first >= wait
    and roster.untestable_count < 3
}

// Gives up on a partner if it's holding up its test and another node would do, and returns why.
fn Roster.let_go(
  edit self,
  partner: Node,
  step: Step,
  trusted: [Node],
  bench: Bench,
  wait: Duration,
  now: Moment,
) -> Delay? {
  spec is_blocked = is_untestable(partner, old self, wait)
  spec cause = if is_up(partner, bench.survey) {
    Delay.drain
  } else if is_blocked {
    Delay.blocked_test
  } else {
    Delay.jobs
  }

  claim (result is not none)
    == (bench.survey.nodes.get(partner) is some(status)
      and (status.state is :up or (status.state is :drained and (status.jobs > 0 or is_blocked)))
      and any node in trusted { may_replace(node, cause, old self, bench) })
  claim if result is some(given) {
    given == cause
      and @replaced.has(partner)
      and @vacancy == Vacancy { step, delay: cause, since: now }
  }

  claim @untestable_count
    == old @untestable_count + if result is some(:blocked_test) { 1 } else { 0 }

  delay = try @delay_of(partner, bench.survey, wait)
  if @replacement(delay, trusted, bench) is none { return none }
  if delay is :blocked_test { @untestable_count += 1 }
  @replaced.add(partner)
  @vacancy = Vacancy { step, delay, since: now }
  delay
}

fn Roster.delay_of(self, partner: Node, seen: Survey, wait: Duration) -> Delay? {
  is_blocked = @blockage is some(blockage)
    and blockage.partner == partner
    and blockage.latest - blockage.first >= wait

  match seen.state(partner) {
    :up => :drain
    :drained if is_blocked and @untestable_count < max_untestable => :blocked_test
    :drained if not seen.is_idle(partner) => :jobs
    else => none
  }
}
