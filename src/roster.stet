// Chooses the partners of one case, and says when one is too slow to drain or can't be tested. Here
// a witness counts as a partner. None of this is saved, so a restart forgets it.
import ./bench { Bench, is_up }
import ./cases { Step }
import ./nodes { Node }
import ./survey { Survey }

// A test that can't run may be the suspect's fault, so a case lets only this many partners go for
// it.
const max_untestable = 3

// What a partner is being waited for.
pub type Delay = drain | jobs | blocked_test

// When the case's next test, with this partner, first couldn't run, and when it last couldn't.
data Blockage { partner: Node, first: Moment, latest: Moment }

// A replaced partner keeps its seat until it's back in service, so its place may stay empty for
// some rounds. `step` is the test that the place is in.
data Vacancy { step: Step, delay: Delay, since: Moment }

pub type Roster {
  chosen_at: Map<Node, Moment> = Map(),
  replaced: Set<Node> = Set(),
  vacancy: Vacancy? = none,
  blockage: Blockage? = none,
  untestable_count: Int = 0,  // the partners that were let go for a blockage
}
  claim @untestable_count <= 3

pub fn Roster.new() -> Roster { Roster {} }

// The node is in service and hasn't been replaced in this case. It has no jobs, if the slow partner
// had only its jobs to finish.
spec fn may_replace(node: Node, delay: Delay, roster: Roster, bench: Bench) -> Bool {
  bench.survey.nodes.get(node) is some(status)
    and status.state is :up
    and not (delay is :jobs and status.jobs > 0)
    and not (bench.seats.has(node) or bench.held.has(node) or roster.replaced.has(node))
}

// Returns the partner for a step, from the trusted nodes, which are in order of preference.
pub fn Roster.choose(self, step: Step, trusted: [Node], bench: Bench) -> Node? {
  claim if result is some(node) { trusted.has(node) }

  // While a place is kept for a replacement, it goes only to a node that may replace the slow one.
  claim if @vacancy is some(vacancy) and vacancy.step == step and result is some(node) {
    may_replace(node, vacancy.delay, self, bench)
  }

  if @vacancy is some(vacancy) and vacancy.step == step {
    return @replacement(vacancy.delay, trusted, bench)
  }

  trusted.first_where(node => bench.is_in_service(node) and not @replaced.has(node))
    else trusted.first_where(node => bench.is_in_service(node))
}

// A partner that has only its jobs to finish isn't swapped for a node that might take even longer.
fn Roster.replacement(self, delay: Delay, trusted: [Node], bench: Bench) -> Node? {
  trusted.first_where(node => {
    bench.is_in_service(node)
      and not @replaced.has(node)
      and (delay is not :jobs or bench.survey.nodes[node].jobs == 0)
  })
}

// The idle node that a place was emptied for may have been taken since, and no other may come. So
// after `wait`, the place is filled like any other.
pub fn Roster.end_long_vacancy(edit self, wait: Duration, now: Moment) {
  if @vacancy is some(vacancy) and now - vacancy.since >= wait { @vacancy = none }
}

pub fn Roster.add(edit self, partner: Node, now: Moment) {
  @chosen_at[partner] = now
  @vacancy = none
  @end_blockage()
}

pub fn Roster.note_blockage(edit self, partner: Node, now: Moment) {
  @blockage = Blockage { partner, first: @blockage?.first else now, latest: now }
}

pub fn Roster.end_blockage(edit self) { @blockage = none }

// `began` is when the case began to wait for its next test.
pub fn Roster.waited_for(self, partner: Node, began: Moment, now: Moment) -> Duration {
  now - max(@chosen_at.get(partner) else began, began)
}

// The partner's test still couldn't run `wait` after it first couldn't, and the case hasn't yet let
// three go for that.
spec fn is_untestable(partner: Node, roster: Roster, wait: Duration) -> Bool {
  roster.blockage is some(blockage)
    and blockage.partner == partner
    and blockage.latest - blockage.first >= wait
    and roster.untestable_count < 3
}

// Gives up on a partner if it's holding up its test and another node would do, and returns why.
pub fn Roster.let_go(
  edit self,
  partner: Node,
  step: Step,
  trusted: [Node],
  bench: Bench,
  wait: Duration,
  now: Moment,
) -> Delay? {
  spec is_blocked = is_untestable(partner, old self, wait)
  spec cause = if is_up(partner, bench.survey) {
    Delay.drain
  } else if is_blocked {
    Delay.blocked_test
  } else {
    Delay.jobs
  }

  claim (result is not none)
    == (bench.survey.nodes.get(partner) is some(status)
      and (status.state is :up or (status.state is :drained and (status.jobs > 0 or is_blocked)))
      and any node in trusted { may_replace(node, cause, old self, bench) })
  claim if result is some(given) {
    given == cause
      and @replaced.has(partner)
      and @vacancy == Vacancy { step, delay: cause, since: now }
  }

  claim @untestable_count
    == old @untestable_count + if result is some(:blocked_test) { 1 } else { 0 }

  delay = try @delay_of(partner, bench.survey, wait)
  if @replacement(delay, trusted, bench) is none { return none }
  if delay is :blocked_test { @untestable_count += 1 }
  @replaced.add(partner)
  @vacancy = Vacancy { step, delay, since: now }
  delay
}

fn Roster.delay_of(self, partner: Node, seen: Survey, wait: Duration) -> Delay? {
  is_blocked = @blockage is some(blockage)
    and blockage.partner == partner
    and blockage.latest - blockage.first >= wait

  match seen.state(partner) {
    :up => :drain
    :drained if is_blocked and @untestable_count < max_untestable => :blocked_test
    :drained if not seen.is_idle(partner) => :jobs
    else => none
  }
}
