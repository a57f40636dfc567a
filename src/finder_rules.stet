// The terms in which the finder's claims are written.
part of finder

pub spec fn is_saved_in(records: Records, finder: Finder) -> Bool {
  records.seats == finder.bench.seats
    and records.held == finder.bench.held
    and records.open == finder.open
    and records.past == finder.past
}

// The node is held, or is the suspect of an open case that shows its conviction.
spec fn is_kept_out(node: Node, open: [Case], held: Map<Node, Closed>) -> Bool {
  held.has(node) or any case in open { case.node == node and stands_convicted(case) }
}

spec fn keeps_convicts(earlier: [Case], after: Finder) -> Bool {
  every case in earlier {
    if stands_convicted(case) {
      is_kept_out(case.node, after.open, after.bench.held) or is_up(case.node, after.bench.survey)
    }
  }
}

// The case has no evidence yet, or has just what an earlier case against its node had.
spec fn has_true_evidence(case: Case, earlier: [Case]) -> Bool {
  case.events.is_empty() or any other in earlier {
    other.node == case.node and identical(other.events, case.events)
  }
}

// Each open case, and each hold that's new, has its evidence from the cases that were open.
spec fn invents_nothing(earlier: [Case], earlier_held: Map<Node, Closed>, after: Finder) -> Bool {
  (every case in after.open { has_true_evidence(case, earlier) })
    and (every node, closed in after.bench.held {
      has_true_evidence(closed.case, earlier)
        or (earlier_held.get(node) is some(before) and is_same_hold(before, closed))
    })
}

// A case waits for the reboot of its suspect, for the test of that with its partner, and for the
// test of the partner with its witness.
spec fn is_own_order(case: Case, order: Order) -> Bool {
  match order {
    :drain(_) | :resume(_) => false
    :reboot(node) => node == case.node
    :pair_test(first, second) => (first == case.node and case.partner == second)
      or (case.partner == first and case.witness == second)
  }
}

spec fn tells_of(event: Event, order: Order, run: Run) -> Bool {
  match event {
    :reboot(told) => order is :reboot(_) and told == run
    :trial(trial) => order == :pair_test(trial.first, trial.second) and trial.run == run
  }
}

// The result goes at the end of the case's evidence if the order was its own, and otherwise
// nowhere.
spec fn has_recorded(before: Case, after: Case, order: Order, run: Run) -> Bool {
  if not is_own_order(before, order) { return identical(after, before) }
  after.node == before.node
    and after.events.last() is some(event)
    and tells_of(event, order, run)
    and after.events == before.events + [event]
}

// A reboot follows straight on its node's conviction, or on its pass with one strike. Some case is
// waiting for each test.
spec fn is_called_for(order: Order, open: [Case]) -> Bool {
  any case in open {
    is_own_order(case, order)
      and (order is not :reboot(_) or ends_in_conviction(case) or earns_strike_reboot(case))
  }
}

spec fn has_only_case_orders(finder: Finder) -> Bool {
  every order in finder.bench.orders { is_called_for(order, finder.open) }
}

// What each step of a round preserves, once the operator has had their say.
spec fn carries_on(before: Finder, after: Finder) -> Bool {
  keeps_every_node(before.bench, after.bench)
    and keeps_convicts(before.open, after)
    and invents_nothing(before.open, before.bench.held, after)
}

// The same nodes are suspects as in `open`, and no case has been filed.
spec fn has_closed_none(before: Finder, open: [Case], after: Finder) -> Bool {
  identical(after.past, before.past)
    and identical(after.bench.held, before.bench.held)
    and after.open.size == open.size
    and every at, case in open { after.open[at].node == case.node }
}

// Each failure ended after the case closed, and after every job that the case knew of.
spec fn is_all_new(evidence: Suspicion, closed: Closed) -> Bool {
  every failure in evidence.failures {
    failure.ended > closed.at
      and (if closed.case.last_job is some(ended) { failure.ended > ended })
      and (if closed.case.reason is :failed_jobs(earlier) {
        every known in earlier.failures { failure.ended > known.ended }
      })
  }
}

spec fn has_room_for_strike_hold(finder: Finder) -> Bool {
  finder.bench.held.count((_, closed) => closed.ending is :struck_out) < finder.policy.repeat_holds
}

spec fn has_waited(node: Node, finder: Finder, now: Moment) -> Bool {
  finder.policy.return_after is some(wait)
    and finder.drained_since.get(node) is some(since)
    and now - since >= wait
}

// A node is timed only while every round's listing shows it as drained, from the first that did.
spec fn times_drained_nodes(before: Finder, after: Finder, now: Moment) -> Bool {
  after.policy.return_after is none or every node, since in after.drained_since {
    after.bench.survey.state(node) is :drained
      and since == (before.drained_since.get(node) else now)
  }
}

spec fn is_due_recovery(order: Order, suspects: [Node], finder: Finder, now: Moment) -> Bool {
  order is :resume(node) and not suspects.has(node) and has_waited(node, finder, now)
}

// A closed case changes only if its node was held, and is up before the watch began to put it back.
spec fn wipes_only_repaired(before: Finder, after: Finder) -> Bool {
  after.past.size >= before.past.size and every at, closed in before.past {
    after.past[at] == closed
      or (before.bench.held.get(closed.case.node) is some(hold)
        and hold.recovery is none
        and is_up(closed.case.node, before.bench.survey))
  }
}
