// Decides, a round at a time, which nodes to withdraw and what to do with them. It uses no ports:
// the caller brings the news from the cluster, and carries out the bench's orders.
part finder_rules

import json { Json }
import ./bench {
  Bench, Order, Seat, accounts_for_drained, fits_survey, forgets_no_node, has_same_seats, is_up,
  keeps_every_node, only_recovers,
}
import ./casebook { Casebook }
import ./cases {
  Case, Closed, Ending, Event, Reason, Run, Trial, earns_strike_reboot, ends_in_conviction,
  is_same_hold, stands_convicted,
}
import ./findings
import ./jobs { History }
import ./nodes { Node }
import ./roster { Delay, Roster }
import ./strikes
import ./survey { Survey }
import ./suspicion { Findings, Standing, Suspicion, is_fair }

// Closed cases are kept for at least this long.
const keep_closed = 24h * 30

pub data Policy {
  cap: Int,
  threshold: Int,
  window: Duration,
  patience: Duration,      // how long a case may wait for its next test or reboot
  partner_wait: Duration,  // how long a helper may hold up its test before it's replaced
  max_down: Duration,      // how long a withdrawn node may be unavailable
  strike_life: Duration,
  repeat_holds: Int,        // the most nodes to hold for their strikes
  return_after: Duration?,  // how long a node that's held for an outage has to be available again
}

// All that has to outlast a restart.
pub data Records {
  seats: Map<Node, Seat> = Map(),
  open: List<Case> = [],  // oldest first
  held: Map<Node, Closed> = Map(),
  past: List<Closed> = [],
}

pub Records is Json { is_saved = true }

pub type News =
  | opened(Case)
  | recruited(helper: Node, suspect: Node)
  | replaced(helper: Node, suspect: Node, Delay)
  | ran(suspect: Node, Event)
  | reboot_for_strike(Node)
  | closed(Closed)
  | struck(Node)
  | repaired(Node)
  | recovering(Node)
  | recovered(Node)

pub type Finder {
  pub readonly policy: Policy,
  started: Moment,
  pub readonly bench: Bench,
  open: List<Case>,
  past: List<Closed>,
  news: List<News> = [],
  down_since: Map<Node, Moment> = Map(),
  drained_since: Map<Node, Moment> = Map(),  // for the held nodes
  reclaimed: Map<Node, Moment> = Map(),      // when the operator last took each node out of a case
  rosters: Map<Node, Roster> = Map(),        // for the open cases, by suspect
}

// Why a finder can't carry on from the records that it's given.
pub type Refusal = cap_too_low(needed: Int) | bad_hold

// Each case can have its suspect and a partner, with one seat to spare. The cases take turns to use
// that for a witness, so they can never all be stuck waiting for room.
fn seats_needed(case_count: Int) -> Int { 2 * case_count + 1 }

pub fn Finder.new(policy: Policy, take records: Records, now: Moment) -> Finder {
  // A restart starts every wait for `return_after` again.
  claim if succeeds { result.drained_since.is_empty() }

  // It loses no seat, hold, case or strike.
  claim if succeeds {
    result.policy == policy and result.bench.cap == policy.cap and is_saved_in(old records, result)
  }

  Records { seats, open, held, past } = take records
  needed = max(seats.size, seats_needed(open.size))
  if policy.cap < needed { fail Refusal.cap_too_low(needed) }
  bench = Bench.restore(policy.cap, seats, held) else fail Refusal.bad_hold
  Finder { policy, started: now, bench, open, past }
}

pub fn Finder.records(self) -> Records {
  claim is_saved_in(result, self)

  Records { seats: @bench.seats, open: @open, held: @bench.held, past: @past }
}

pub fn Finder.take_news(edit self) -> List<News> { replace(edit @news, []) }

// Notes the jobs that have been listed on each suspect. The case keeps that, since a restart may
// close it before they're listed again.
pub fn Finder.note_jobs(edit self, history: History) {
  for edit case in @open {
    ended = history.last_job(case.node) else continue
    case.last_job = max(ended, case.last_job else ended)
  }
}

// Plans one round. `running` has the orders that hadn't finished when the survey began.
pub fn Finder.plan(
  edit self,
  history: History,
  take seen: Survey,
  take running: List<Order>,
  now: Moment,
) {
  claim identical(@bench.survey, old seen) and @bench.cap == old @bench.cap
  claim forgets_no_node(old @bench, @bench) and accounts_for_drained(@bench)
  claim @policy == old @policy

  // No suspect is put back in service while its case is open.
  claim every case in @open { not @bench.orders.has(:resume(case.node)) }

  // A held node gets no order, but for the `resume` of one that has waited out `return_after`.
  claim every order in @bench.orders {
    every node, _ in @bench.held {
      if order.involves(node) { order == :resume(node) and has_waited(node, self, now) }
    }
  }

  claim times_drained_nodes(old self, self, now)

  // A convicted node stays a suspect or held, until it passes a test or the operator puts it back.
  claim keeps_convicts(old @open, self)

  // So it gets no `resume`.
  claim every case in old @open {
    if stands_convicted(case) { not @bench.orders.has(:resume(case.node)) }
  }

  // Only `record` adds to the evidence, and only a conviction or a strike gets a node rebooted.
  claim invents_nothing(old @open, old @bench.held, self)
  claim every order in @bench.orders {
    order is :drain(_) | :resume(_) or is_called_for(order, @open)
  }

  earlier_suspects = @suspects()
  @take_stock(history, seen, running, now)
  @pursue_cases(history, now)
  @bench.order_moves(@nodes_in_cases())
  prove every order in @bench.orders {
    every node, _ in @bench.held { not order.involves(node) }
  }

  prove every case in old @open {
    if stands_convicted(case) { not @bench.orders.has(:resume(case.node)) }
  }

  @put_back_recovered(earlier_suspects + @suspects(), now)
}

// Brings the records into line with what the survey shows.
fn Finder.take_stock(
  edit self,
  history: History,
  take seen: Survey,
  take running: List<Order>,
  now: Moment,
) {
  claim identical(@bench.survey, old seen) and @bench.cap == old @bench.cap
  claim forgets_no_node(old @bench, @bench) and @bench.orders.is_empty()
  claim accounts_for_drained(@bench)
  claim keeps_convicts(old @open, self) and invents_nothing(old @open, old @bench.held, self)

  @bench.observe(seen, running)
  prove identical(@bench.held, old @bench.held)
  @follow_operator(now)
  @end_holds(now)
  @hold_down_nodes(history, now)
  prove invents_nothing(old @open, old @bench.held, self)
  @hold_unrecorded_nodes(history, now)
  prove invents_nothing(old @open, old @bench.held, self)

  // A case outlasts its earlier jobs, or they would count again.
  @past.retain(closed => {
    now - max(closed.last_entry(), closed.jobs_until()) <= @policy.time_to_keep(closed)
  })
}

fn Policy.time_to_keep(self, closed: Closed) -> Duration {
  usual = max(keep_closed, @window)
  if closed.strike is none { usual } else { max(usual, @strike_life) }
}

// Takes the next step of each open case, and opens another if there's room.
fn Finder.pursue_cases(edit self, history: History, now: Moment) {
  claim carries_on(old self, self)
  claim if (old @bench.orders).is_empty() { has_only_case_orders(self) }

  // Jobs get a node withdrawn only if it has enough points, from evidence that's fair as its case
  // opens. That includes what the cases that have just closed have found.
  claim before Finder.accuse(finder, node, reason, _, _) {
    if reason is :failed_jobs(evidence) {
      evidence.points >= finder.policy.threshold
        and is_fair(node, evidence, history, finder.findings(history, now))
    }
  }

  // No failed job counts in two cases against the same node.
  claim before Finder.accuse(finder, node, reason, _, _) {
    if reason is :failed_jobs(evidence) {
      every closed in finder.past {
        if closed.case.node == node { is_all_new(evidence, closed) }
      }
    }
  }

  var standings = suspicion.rank(history, @findings(history, now))
  trusted = @trusted_nodes(standings, now)
  open_count = @open.size
  @advance_cases(trusted, now)

  // A closed case may give its failures back to their runs, which can make those widespread.
  if @open.size < open_count { standings = suspicion.rank(history, @findings(history, now)) }

  // One case a round, so that the next ranking can put the failures that they share down to it.
  if seats_needed(@open.size + 1) <= @policy.cap { @open_case(standings, history, now) }
}

// Adds the result of a test or a reboot to its case.
pub fn Finder.record(edit self, order: Order, run: Run) {
  claim identical(@bench, old @bench) and @open.size == (old @open).size
  claim every at, case in old @open { has_recorded(case, @open[at], order, run) }

  for edit case in @open {
    event: Event = match order {
      :reboot(node) if case.node == node => :reboot(run)
      :pair_test(first, second) if case.is_pair(first, second) => {
        :trial(Trial { first, second, run })
      }
      else => continue
    }

    if edit @rosters.get(case.node) is some(roster) { roster.clear_blocked_test() }
    @news.push(:ran(case.node, event))
    case.record(event)
    if case.next_step() is :reboot_for_strike { @news.push(:reboot_for_strike(case.node)) }
  }
}

// A test that couldn't run is no evidence, but it may get `second` replaced.
pub fn Finder.note_blocked_test(edit self, first: Node, second: Node, now: Moment) {
  case = @open.first_where(each => each.is_pair(first, second)) else return
  @rosters.get_or_insert(case.node, Roster(@policy.partner_wait)).note_blocked_test(second, now)
}

// The operator has the last word on a node in a case, by putting it back in service.
fn Finder.follow_operator(edit self, now: Moment) {
  claim identical(@bench, old @bench) and carries_on(old self, self)
  claim @past.size >= (old @past).size and every at, closed in old @past { @past[at] == closed }

  for node in @nodes_in_cases() {
    if @bench.seats.has(node) or @bench.survey.state(node) is not :up { continue }
    @reclaimed[node] = now
    if @remove_from_cases(node) is some(case) { @file(case.close(:overruled, now)) }
  }

  @reclaimed.retain((_, at) => now - at <= @policy.window)
}

// Stops holding the nodes that are back in service, whoever put them back.
fn Finder.end_holds(edit self, now: Moment) {
  claim has_same_seats(old @bench, @bench) and invents_nothing(old @open, old @bench.held, self)
  claim forgets_no_node(old @bench, @bench) and keeps_convicts(old @open, self)
  claim wipes_only_repaired(old self, self)

  for node in @bench.held.keys() {
    invariant every held, closed in @bench.held { identical((old @bench.held).get(held), closed) }

    @end_hold(@bench.end_hold_if_up(node) else continue, now)
  }
}

// A node that the watch has put back hasn't been repaired, so it keeps its strikes.
fn Finder.end_hold(edit self, take closed: Closed, now: Moment) {
  claim @past.size == (old @past).size + 1
  claim every at, earlier in old @past {
    @past[at] == earlier
      or (earlier.case.node == (old closed).case.node and (old closed).recovery is none)
  }

  node = copy closed.case.node
  if closed.recovery is none {
    strikes.wipe(edit @past, node)
    @news.push(:repaired(node))
  } else {
    closed.end_recovery(now)
    @news.push(:recovered(node))
  }

  @past.push(closed)
}

// This goes by what has taken effect, so a `resume` that failed is made again. Suspects are left to
// their cases, since damaged records may list one as held too.
fn Finder.put_back_recovered(edit self, suspects: [Node], now: Moment) {
  claim only_recovers(old @bench, @bench) and times_drained_nodes(old self, self, now)
  claim every order in @bench.orders {
    (old @bench.orders).has(order) or is_due_recovery(order, suspects, self, now)
  }

  wait = @policy.return_after else return
  earlier = replace(edit @drained_since, Map())
  for node in @bench.held.keys() {
    invariant only_recovers(old @bench, @bench) and times_drained_nodes(old self, self, now)
    invariant every order in @bench.orders {
      (old @bench.orders).has(order) or is_due_recovery(order, suspects, self, now)
    }

    if @bench.survey.state(node) is not :drained { continue }
    since = earlier.get(node) else now
    @drained_since[node] = since
    if now - since < wait or suspects.has(node) { continue }
    if @bench.order_recovery(node) { @news.push(:recovering(node)) }
  }
}

// A node that stays down can be neither tested nor put back, and mustn't keep its seat forever.
fn Finder.hold_down_nodes(edit self, history: History, now: Moment) {
  claim carries_on(old self, self) and identical(@bench.orders, old @bench.orders)

  earlier = replace(edit @down_since, Map())
  for node in @bench.seats.keys() {
    invariant carries_on(old self, self) and identical(@bench.orders, old @bench.orders)

    if @bench.survey.state(node) is not :unavailable or @bench.is_busy(node) { continue }
    since = earlier.get(node) else now
    if now - since < @policy.max_down {
      @down_since[node] = since
    } else {
      case = @remove_from_cases(node) else new_case(node, :not_suspected, history, now)
      @file(case.close(:down, now))
    }
  }
}

// If the records were lost, such a node may have been convicted, so it isn't just put back.
fn Finder.hold_unrecorded_nodes(edit self, history: History, now: Moment) {
  claim carries_on(old self, self) and identical(@bench.orders, old @bench.orders)
  claim accounts_for_drained(@bench)

  drained: List<Node> = @bench.survey.nodes.filter_map((node, status) => {
    if status.state is :drained { copy node } else { none }
  })

  for at, node in drained {
    invariant carries_on(old self, self) and identical(@bench.orders, old @bench.orders)
    invariant every done in drained[..at] { @bench.seats.has(done) or @bench.held.has(done) }

    if @bench.seats.has(node) or @bench.held.has(node) { continue }
    @file(new_case(node, :not_suspected, history, now).close(:unrecorded, now))
  }
}

// Returns the node's own case, if it's a suspect.
fn Finder.remove_from_cases(edit self, node: Node) -> Case? {
  claim if result is some(case) { case.node == node and has_true_evidence(case, old @open) }
  claim every case in @open { has_true_evidence(case, old @open) }
  claim every case in old @open {
    if stands_convicted(case) and case.node != node { is_kept_out(case.node, @open, @bench.held) }
  }

  for edit case in @open { case.lose_helper(node) }
  @open.remove(try @open.find_where(case => case.node == node))
}

fn Finder.nodes_in_cases(self) -> List<Node> {
  claim every case in @open { result.has(case.node) }

  @open.flat_map(case => case.nodes())
}

fn Finder.casebook(self) -> Casebook { Casebook { past: @past, held: @bench.held, open: @open } }

fn Finder.suspects(self) -> List<Node> {
  claim every case in @open { result.has(case.node) }

  @open.map(case => copy case.node)
}

fn Finder.strike_counts(self, now: Moment) -> Map<Node, Int> {
  strikes.count(@past, @policy.strike_life, now)
}

fn Finder.findings(self, history: History, now: Moment) -> Findings {
  findings.gather(history, @past, @bench.held, @bench.survey, @suspects(), now)
}

fn Finder.trusted_nodes(self, standings: [Standing], now: Moment) -> List<Node> {
  barred = roster.barred_nodes(@casebook(), @reclaimed.keys(), @policy.window, now)
  roster.trusted_nodes(standings, @policy.threshold, barred, @strike_counts(now), @bench.survey)
}

fn Finder.advance_cases(edit self, trusted: [Node], now: Moment) {
  claim carries_on(old self, self)
  claim if (old @bench.orders).is_empty() { has_only_case_orders(self) }
  claim @open.size < (old @open).size or has_closed_none(old self, old @open, self)

  for at, case in replace(edit @open, []) {
    invariant keeps_every_node(old @bench, @bench) and keeps_convicts((old @open)[..at], self)
    invariant invents_nothing(old @open, old @bench.held, self)
    invariant @open.size < at or has_closed_none(old self, (old @open)[..at], self)

    @advance(case, trusted, now)
  }
}

// Takes the case's next step, and puts it back among the open ones unless that closes it.
fn Finder.advance(edit self, take case: Case, trusted: [Node], now: Moment) {
  claim keeps_every_node(old @bench, @bench) and keeps_convicts(old @open, self)
  claim invents_nothing(old @open + [old case], old @bench.held, self)
  claim identical(@open, old @open) or has_closed_none(old self, old @open + [old case], self)
  claim if stands_convicted(old case) { is_kept_out((old case).node, @open, @bench.held) }
  claim if has_only_case_orders(old self) { has_only_case_orders(self) }

  // A helper's drain isn't waited for here, since it may hang.
  if @bench.is_busy(case.node) or case.nodes().any(node => @bench.is_in_test(node)) {
    return @open.push(case)
  }

  // The time when no watch was running isn't held against the case.
  waiting_since = max(case.last_progress(), @started)
  is_overdue = now - waiting_since > @policy.patience
  edit roster = @rosters.get_or_insert(case.node, Roster(@policy.partner_wait))
  if not is_overdue
      and roster.drop_late_helper(edit case, trusted, @bench, waiting_since, now)
        is some((helper, delay)) {
    @news.push(:replaced(helper, case.node, delay))
  }

  step = case.next_step()
  if step is :close(ending) { return @file(case.close(@within_limit(ending), now)) }
  if is_overdue { return @file(case.give_up(now)) }

  if roster.fill_place(edit case, step, trusted, edit @bench, now) is some(helper) {
    @news.push(:recruited(helper, case.node))
  }

  match (step, case.partner, case.witness) {
    (:reboot | :reboot_for_strike, _, _) => @bench.order_if_ready(:reboot(case.node))
    (:test_suspect, some(partner), _) => @bench.order_if_ready(:pair_test(case.node, partner))
    (:check_partner, some(partner), some(witness)) => {
      @bench.order_if_ready(:pair_test(partner, witness))
    }
    else => {}
  }

  @open.push(case)
}

// Once enough nodes are held for their strikes, the next one goes back like any other that passed.
fn Finder.within_limit(self, ending: Ending) -> Ending {
  claim result
    == if ending is :struck_out and not has_room_for_strike_hold(self) { :passed } else { ending }

  held_count = @bench.held.count((_, closed) => closed.ending is :struck_out)
  if ending is :struck_out and held_count >= @policy.repeat_holds { :passed } else { ending }
}

fn Finder.file(edit self, take closed: Closed) {
  proved require fits_survey(closed, @bench)

  // No node is newly held for strikes while `repeat_holds` others are.
  proved require if closed.ending is :struck_out { has_room_for_strike_hold(self) }

  @news.push(:closed(closed))
  if closed.strike is not none { @news.push(:struck(closed.case.node)) }
  _ = @rosters.swap_remove(closed.case.node)

  // allow(slow-guard): The check only goes through the orders that are under way.
  if closed.ending.is_held { @bench.hold(closed) } else { @past.push(closed) }
}

fn Finder.open_case(edit self, standings: [Standing], history: History, now: Moment) {
  claim carries_on(old self, self) and identical(@bench.orders, old @bench.orders)
  claim if has_only_case_orders(old self) { has_only_case_orders(self) }

  for partner in findings.failed_partners(@casebook(), @policy.window, now) {
    // A partner that has just failed may still have its seat.
    if @bench.seats.get(partner.node) is some(:out) or @bench.withdraw(partner.node) {
      reason: Reason = :failed_as_partner(partner.suspect)
      return @accuse(partner.node, reason, history, opened: partner.case_date(now))
    }
  }

  for Standing { node, suspicion: evidence, .. } in standings {
    if evidence.points < @policy.threshold { return }
    if @bench.withdraw(node) {
      return @accuse(node, :failed_jobs(evidence), history, opened: now)
    }
  }
}

// Opens a case, which goes by the node's reboots and strikes as of the date that it's given.
fn Finder.accuse(edit self, node: Node, take reason: Reason, history: History, opened: Moment) {
  claim @open.last()?.prior_strikes is some(count)
    and count == strikes.strikes_of(node, @past, @policy.strike_life, opened)

  was_rebooted_lately = @past.any(closed => {
    closed.case.node == node
      and closed.ending is :passed
      and closed.case.has_reboot()
      and opened - closed.at <= @policy.window
  })

  prior_strikes = @strike_counts(opened).get(node) else 0
  case = Case { ..new_case(node, reason, history, opened), was_rebooted_lately, prior_strikes }
  @news.push(:opened(case))
  @open.push(case)
}

fn new_case(node: Node, take reason: Reason, history: History, opened: Moment) -> Case {
  Case { node, opened, reason, last_job: history.last_job(node) }
}
