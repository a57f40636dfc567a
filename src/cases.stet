// The case against one suspect: its evidence, and what that calls for next.
//
// The suspect is tested with a *partner*. If that fails, the partner is checked with a *witness*.
// Those two are the case's *helpers*, though the log and `status` call both "trusted partner".
import json { Json }
import time
import ./nodes { Node }
import ./suspicion { Suspicion }

// A suspect is given up on when this many failed tests in a row have convicted nobody.
const max_tries = 3

// How a test or a reboot went. `note` is the last line that it printed, or why it was stopped.
pub data Run { has_passed: Bool, ended: Moment, took: time.Seconds, note: Text }

// `first` is the node in question, and `second` is the one that was trusted.
pub data Trial { first: Node, second: Node, run: Run }
pub type Event = trial(Trial) | reboot(Run)

pub fn Event.run(self) -> read Run {
  match self {
    :trial(trial) => trial.run
    :reboot(run) => run
  }
}

pub type Reason =
  | failed_jobs(Suspicion)
  | failed_as_partner(suspect: Node)
  | not_suspected  // The case only records why the node is held.

pub data Case {
  node: Node,
  opened: Moment,
  reason: Reason,
  was_rebooted_lately: Bool = false,  // in an earlier case
  prior_strikes: Int? = none,  // the node's as this opened, or none in records from before strikes
  last_job: Moment? = none,  // when the latest job that has been listed on the node ended
  events: List<Event> = [],
  partner: Node? = none,
  witness: Node? = none,
}

pub table Ending | is_held: Bool {
  passed         | false
  inconclusive   | false
  stalled        | false
  overruled      | false
  convicted      | true
  reboot_failed  | true
  down           | true
  unrecorded     | true
  struck_out     | true
}

// A strike that has been wiped stays in the evidence.
pub type Strike = standing | wiped

// How far the watch has got with putting back a held node that's available again.
pub type Recovery = resume_ordered | put_back(Moment)

pub type Closed {
  pub readonly case: Case,
  pub readonly ending: Ending,
  pub readonly at: Moment,
  pub readonly strike: Strike? = none,
  pub readonly recovery: Recovery? = none,
}

pub Closed is Json

pub type Step = test_suspect | check_partner | reboot | reboot_for_strike | close(Ending)

// The rule from SPEC.md: the node failed a pair test, and its partner then passed with another.
spec fn is_conviction(node: Node, earlier: Event, later: Event) -> Bool {
  earlier is :trial(failed)
    and not failed.run.has_passed
    and failed.first == node
    and later is :trial(passed)
    and passed.run.has_passed
    and passed.first == failed.second
    and passed.first != node
    and passed.second != node
    and passed.second != passed.first
}

spec fn has_conviction(case: Case) -> Bool {
  any at in 1..case.events.size {
    is_conviction(case.node, case.events[at - 1], case.events[at])
  }
}

pub spec fn ends_in_conviction(case: Case) -> Bool {
  size = case.events.size
  size >= 2 and is_conviction(case.node, case.events[size - 2], case.events[size - 1])
}

spec fn ends_in_pass(case: Case) -> Bool {
  case.events.last() is some(:trial(trial)) and trial.first == case.node and trial.run.has_passed
}

// The node is known to be bad, and hasn't passed the test that would close its case.
pub spec fn stands_convicted(case: Case) -> Bool { has_conviction(case) and not ends_in_pass(case) }

// Failed jobs opened the case, it lists those of two users, and it isn't from before strikes.
pub spec fn counts_for_strikes(case: Case) -> Bool {
  case.prior_strikes is not none
    and case.reason is :failed_jobs(evidence)
    and any one in evidence.failures {
      any other in evidence.failures { one.user != other.user }
    }
}

pub spec fn earns_strike_reboot(case: Case) -> Bool {
  ends_in_pass(case)
    and counts_for_strikes(case)
    and case.prior_strikes == 1
    and every event in case.events { event is not :reboot(_) }
}

spec fn earns_strike_hold(case: Case) -> Bool {
  ends_in_pass(case) and counts_for_strikes(case) and case.prior_strikes is some(n) and n >= 2
}

spec fn lists_one_user_at_most(case: Case) -> Bool {
  case.reason is not :failed_jobs(_)
    or (case.reason is :failed_jobs(evidence)
      and every failure in evidence.failures { failure.user == evidence.failures[0].user })
}

// What the evidence has to show before a case may end in each way.
pub spec fn is_justified(case: Case, ending: Ending) -> Bool {
  match ending {
    :passed => ends_in_pass(case) and not earns_strike_reboot(case)
    :struck_out => earns_strike_hold(case)
    :inconclusive | :stalled => not has_conviction(case)
    :overruled | :down | :unrecorded => true  // These don't depend on the tests.
    :convicted => has_conviction(case)
    :reboot_failed => case.events.last() is some(:reboot(run)) and not run.has_passed
  }
}

pub fn Case.next_step(self) -> Step {
  claim if result is :close(ending) { is_justified(self, ending) }

  // Strikes aside, only a conviction leads to a reboot. A conviction is always acted on.
  claim if result is :reboot { ends_in_conviction(self) }
  claim if ends_in_conviction(self) { result is :reboot | :close(:convicted) }

  // A pass returns the node, unless its strikes call for a reboot or a hold.
  claim (result is :reboot_for_strike) == earns_strike_reboot(self)
  claim (result is :close(:struck_out)) == earns_strike_hold(self)
  claim if ends_in_pass(self) { result is :reboot_for_strike | :close(:passed | :struck_out) }

  // No user can get a node that passes kept from the others, and no case reboots its node twice.
  claim if ends_in_pass(self) and lists_one_user_at_most(self) { result is :close(:passed) }
  claim if any event in @events { event is :reboot(_) } {
    result is not :reboot | :reboot_for_strike
  }

  // A node that's known to be bad isn't given back to the users until it has passed a test.
  claim if has_conviction(self) and result is :close(ending) {
    ending.is_held or ends_in_pass(self)
  }

  match @events.last() else return :test_suspect {
    :reboot(run) => if not run.has_passed { return :close(:reboot_failed) }
    :trial(trial) => if trial.first == @node {
      if trial.run.has_passed { return step_after_pass(@strikes_against(), @has_reboot()) }
      if @partner == trial.second { return :check_partner }
    }
  }

  if @is_convicted_at(@events.size - 1) {
    return if @was_rebooted_lately or @has_reboot() { :close(:convicted) } else { :reboot }
  }

  if @failed_tries() < max_tries { return :test_suspect }
  :close(if @is_convicted() { :convicted } else { :inconclusive })
}

table step_after_pass(strikes: Int, has_reboot: Bool) -> Step {
  1   | false => :reboot_for_strike
  2.. | _     => :close(:struck_out)
  _   | _     => :close(:passed)
}

// The strikes that a pass is judged by.
fn Case.strikes_against(self) -> Int {
  if @counts() and @prior_strikes is some(strikes) { strikes } else { 0 }
}

// Closes a case whose next step is taking too long to start.
pub fn Case.give_up(take self, now: Moment) -> Closed {
  // Strikes are no conviction.
  claim result.ending.is_held == has_conviction(old self) and result.strike is none

  ending: Ending = if @is_convicted() { :convicted } else { :stalled }
  @close(ending, now)
}

pub fn Case.last_progress(self) -> Moment {
  if @events.last() is some(event) { event.run().ended } else { @opened }
}

fn Case.is_convicted_at(self, at: Int) -> Bool {
  some(:trial(earlier)) = @events.get(at - 1) else return false
  some(:trial(later)) = @events.get(at) else return false
  (partner, witness) = (earlier.second, later.second)
  earlier.first == @node
    and not earlier.run.has_passed
    and later.first == partner
    and later.run.has_passed
    and partner != @node
    and witness != @node
    and witness != partner
}

pub fn Case.is_convicted(self) -> Bool {
  claim result == has_conviction(self)

  any at in 1..@events.size { @is_convicted_at(at) }
}

fn Case.is_still_convicted(self) -> Bool {
  claim result == stands_convicted(self)

  @is_convicted() and not @is_pass_at(@events.size - 1)
}

fn Case.is_pass_at(self, at: Int) -> Bool {
  @events.get(at) is some(:trial(trial)) and trial.first == @node and trial.run.has_passed
}

// Returns what the event at `at` called for, if it was a test that the suspect passed. The records
// don't note that, since the evidence up to then and the case's strikes decide it.
fn Case.step_for_pass_at(self, at: Int) -> Step? {
  if not @is_pass_at(at) { return none }
  step_after_pass(@strikes_against(), @events[..at].any(event => event is :reboot(_)))
}

// Returns true if the event at `at` was a pass that got the node a reboot for its strike.
pub fn Case.earned_strike_reboot_at(self, at: Int) -> Bool {
  claim if 0 <= at < @events.size {
    result == earns_strike_reboot(Case { ..self, events: @events[..at + 1] })
  }

  @step_for_pass_at(at) is some(:reboot_for_strike)
}

// Returns true if the case counts toward strikes. One user's failures may be that user's own fault.
pub fn Case.counts(self) -> Bool {
  claim result == counts_for_strikes(self)

  :failed_jobs(evidence) = @reason else return false
  first = evidence.failures.first() else return false
  @prior_strikes is not none and evidence.failures.any(failure => failure.user != first.user)
}

pub fn Case.has_reboot(self) -> Bool { @events.any(event => event is :reboot(_)) }

// A reboot gives the suspect a fresh set of tries.
fn Case.failed_tries(self) -> Int {
  since = @events.find_last_where(event => event is :reboot(_)) else 0
  @events[since..].count(event => event is :trial(trial) and trial.first == @node)
}

// A partner that passes its check stays for the test after the reboot.
pub fn Case.record(edit self, take event: Event) {
  if event is :trial(trial) and trial.first != @node {
    @witness = none
    if not trial.run.has_passed { @partner = none }
  }

  @events.push(event)
}

// Lets go of a node that can no longer help. A new partner has to be tested with the suspect again.
pub fn Case.lose_helper(edit self, node: Node) {
  if @partner == node { @partner = none }
  if @witness == node or @partner is none { @witness = none }
}

// The nodes that this case keeps out of service.
pub fn Case.nodes(self) -> List<Node> {
  var nodes: List<Node> = [@node]
  if @partner is some(partner) { nodes.push(partner) }
  if @witness is some(witness) { nodes.push(witness) }
  nodes
}

pub fn Case.helpers(self) -> List<Node> { copy @nodes()[1..] }

// Returns true if these two are the suspect and its partner, or the partner and its witness.
pub fn Case.is_pair(self, first: Node, second: Node) -> Bool {
  (@node == first and @partner == second) or (@partner == first and @witness == second)
}

pub fn Case.trials(self) -> List<Trial> {
  @events.filter_map(event => if event is :trial(trial) { trial } else { none })
}

pub fn Case.close(take self, ending: Ending, now: Moment) -> Closed {
  proved require is_justified(self, ending)
  claim (result.strike is not none) == (ending is :passed and counts_for_strikes(old self))
  claim result.strike is not some(:wiped) and result.at == now

  strike: Strike? = if ending is :passed and @counts() { :standing } else { none }
  Closed { case: Case { ..self, partner: none, witness: none }, ending, at: now, strike }
}

// Returns true if the node went back only because no more may be held for their strikes.
pub fn Closed.was_spared(self) -> Bool {
  claim result == (@ending is :passed and earns_strike_hold(@case))

  @ending is :passed and @case.step_for_pass_at(@case.events.size - 1) is some(:close(:struck_out))
}

pub fn Closed.wipe_strike(edit self) {
  if @strike is not none { @strike = :wiped }
}

// Returns true if the node is held only for an outage, so that the watch may put it back. One that
// was convicted before it went down is still known to be bad.
pub fn Closed.may_recover(self) -> Bool {
  claim result == (@ending is :down and not stands_convicted(@case))

  @ending is :down and not @case.is_still_convicted()
}

// Nothing differs, unless the watch has begun to put the node back in between.
pub spec fn is_same_hold(before: Closed, after: Closed) -> Bool {
  identical(after.case, before.case)
    and (after.ending, after.at, after.strike) == (before.ending, before.at, before.strike)
    and (after.recovery == before.recovery or after.recovery is some(:resume_ordered))
}

pub fn Closed.begin_recovery(edit self) { @recovery = :resume_ordered }

pub fn Closed.end_recovery(edit self, now: Moment) { @recovery = :put_back(now) }

// Neither the close nor any job that the case knew of is later than this.
pub spec fn is_over_by(closed: Closed, time: Moment) -> Bool {
  closed.at <= time
    and (if closed.case.last_job is some(ended) { ended <= time })
    and (if closed.case.reason is :failed_jobs(evidence) {
      every failure in evidence.failures { failure.ended <= time }
    })
}

// The node's jobs that ended by this time are the case's earlier jobs. The close isn't enough to go
// by, since the scheduler's clock may be ahead, or the watch's may have been set back.
pub fn Closed.jobs_until(self) -> Moment {
  claim is_over_by(self, result)

  var until = max(@at, @case.last_job else @at)

  // Records from before `last_job` have only the failures that they list.
  if @case.reason is :failed_jobs(evidence) {
    for failure in evidence.failures { until = max(until, failure.ended) }
  }

  until
}

// When the case closed, or when the watch put its node back, which may be months later.
pub fn Closed.last_entry(self) -> Moment {
  if @recovery is some(:put_back(at)) { at } else { @at }
}
