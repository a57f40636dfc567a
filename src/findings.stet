// What the cases have found: whose jobs are dealt with, who is to blame for them, and which
// partners have turned out to need a case of their own.
import ./casebook { Casebook }
import ./cases { Closed, Trial, is_over_by }
import ./jobs { History }
import ./nodes { Node }
import ./survey { Survey }
import ./suspicion { Findings }

// The node's jobs no longer count, up to a time when each of its closed cases was over.
spec fn covers(judged_until: Map<Node, Moment>, past: [Closed]) -> Bool {
  every closed in past {
    judged_until.get(closed.case.node) is some(until) and is_over_by(closed, until)
  }
}

// This takes just the suspects of the open cases, since their evidence makes no difference here.
pub fn gather(
  history: History,
  past: [Closed],
  held: Map<Node, Closed>,
  seen: Survey,
  suspects: [Node],
  now: Moment,
) -> Findings {
  claim covers(result.judged_until, past)

  var findings = Findings {}
  for closed in past { add_finding(edit findings, closed) }
  for _, closed in held { add_finding(edit findings, closed) }

  // A job that failed on a node that has since gone down needs no other explanation.
  for node, _ in history.by_node {
    if seen.state(node) is :unavailable { findings.blamed_until[node] = now + forever }
  }

  for node in suspects { findings.blamed_until[node] = now + forever }
  findings
}

fn add_finding(edit findings: Findings, closed: Closed) {
  (node, until) = (closed.case.node, closed.jobs_until())
  extend(edit findings.judged_until, node, until)
  if closed.ending.is_held or closed.case.is_convicted() {
    extend(edit findings.blamed_until, node, until)
  }
}

// A later case has the earlier time if the clock was set back in between.
fn extend(edit times: Map<Node, Moment>, node: Node, until: Moment) {
  times[node] = max(until, times.get(node) else until)
}

// A partner that failed with `suspect`, and then failed its check with a witness at `failed_at`.
pub data FailedPartner { node: Node, suspect: Node, failed_at: Moment }

// Its case is never dated before that failure, so it's known to have dealt with it even if the
// clock has been set back.
pub fn FailedPartner.case_date(self, now: Moment) -> Moment { max(now, @failed_at) }

// Returns those that failed within the window, are in no case now, and have had none of their own
// since. Their own partners aren't followed up, or a broken test would send the whole cluster
// through here.
pub fn failed_partners(book: Casebook, window: Duration, now: Moment) -> List<FailedPartner> {
  var judged_at = Map<Node, Moment>(), failed = List<FailedPartner>()
  book.each_closed(closed => {
    extend(edit judged_at, closed.case.node, max(closed.at, closed.case.opened))
  })

  book.each_case(case => if case.reason is :failed_jobs(_) {
    for Trial { first: node, run, .. } in case.trials() {
      if node == case.node or run.has_passed or now - run.ended > window { continue }
      is_judged = judged_at.get(node) is some(at) and at >= run.ended
      if not is_judged and not book.open.any(open => open.nodes().has(node)) {
        failed.push(FailedPartner { node, suspect: case.node, failed_at: run.ended })
      }
    }
  })

  failed
}
