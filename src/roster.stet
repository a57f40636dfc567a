// Chooses the partners of one case, and says when one is too slow to drain. Here a witness counts
// as a partner. None of this is saved, so a restart forgets it.
import ./bench { Bench, is_up }
import ./cases { Step }
import ./nodes { Node }
import ./survey { Survey }

// What a partner is being waited for.
type Delay = drain | jobs

// A replaced partner keeps its seat until it's back in service, so its place may stay empty for
// some rounds. `step` is the test that the place is in.
data Vacancy { step: Step, delay: Delay, since: Moment }

pub type Roster {
  chosen_at: Map<Node, Moment> = Map(),
  replaced: Set<Node> = Set(),
  vacancy: Vacancy? = none,
}

pub fn Roster.new() -> Roster { Roster {} }

// The node is in service and hasn't been replaced in this case. It has no jobs, if the slow partner
// had only its jobs to finish.
spec fn may_replace(node: Node, delay: Delay, roster: Roster, bench: Bench) -> Bool {
  bench.survey.nodes.get(node) is some(status)
    and status.state is :up
    and not (delay is :jobs and status.jobs > 0)
    and not (bench.seats.has(node) or bench.held.has(node) or roster.replaced.has(node))
}

// Returns the partner for a step, from the trusted nodes, which are in order of preference.
pub fn Roster.choose(self, step: Step, trusted: [Node], bench: Bench) -> Node? {
  claim if result is some(node) { trusted.has(node) }

  // While a place is kept for a replacement, it goes only to a node that may replace the slow one.
  claim if @vacancy is some(vacancy) and vacancy.step == step and result is some(node) {
    may_replace(node, vacancy.delay, self, bench)
  }

  if @vacancy is some(vacancy) and vacancy.step == step {
    return @replacement(vacancy.delay, trusted, bench)
  }

  trusted.first_where(node => bench.is_in_service(node) and not @replaced.has(node))
    else trusted.first_where(node => bench.is_in_service(node))
}

// A partner that has only its jobs to finish isn't swapped for a node that might take even longer.
fn Roster.replacement(self, delay: Delay, trusted: [Node], bench: Bench) -> Node? {
  trusted.first_where(node => {
    bench.is_in_service(node)
      and not @replaced.has(node)
      and (delay is :drain or bench.survey.nodes[node].jobs == 0)
  })
}

// The idle node that a place was emptied for may have been taken since, and no other may come. So
// after `wait`, the place is filled like any other.
pub fn Roster.end_long_vacancy(edit self, wait: Duration, now: Moment) {
  if @vacancy is some(vacancy) and now - vacancy.since >= wait { @vacancy = none }
}

pub fn Roster.add(edit self, partner: Node, now: Moment) {
  @chosen_at[partner] = now
  @vacancy = none
}

// `began` is when the case began to wait for its next test.
pub fn Roster.waited_for(self, partner: Node, began: Moment, now: Moment) -> Duration {
  now - max(@chosen_at.get(partner) else began, began)
}

// Gives up on a partner if it hasn't drained and another node would do, and returns whether it did.
pub fn Roster.let_go(
  edit self,
  partner: Node,
  step: Step,
  trusted: [Node],
  bench: Bench,
  now: Moment,
) -> Bool {
  spec cause = if is_up(partner, bench.survey) { Delay.drain } else { Delay.jobs }
  claim result
    == (bench.survey.nodes.get(partner) is some(status)
      and (status.state is :up or (status.state is :drained and status.jobs > 0))
      and any node in trusted { may_replace(node, cause, old self, bench) })
  claim if result {
    @replaced.has(partner) and @vacancy == Vacancy { step, delay: cause, since: now }
  }

  delay = delay_of(partner, bench.survey) else return false
  if @replacement(delay, trusted, bench) is none { return false }
  @replaced.add(partner)
  @vacancy = Vacancy { step, delay, since: now }
  true
}

fn delay_of(partner: Node, seen: Survey) -> Delay? {
  match seen.state(partner) {
    :up => :drain
    :drained if not seen.is_idle(partner) => :jobs
    else => none
  }
}
