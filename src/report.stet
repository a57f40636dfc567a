// The text that's shown to the operator.
import printf
import unicode
import ./bench { Order }
import ./cases { Case, Closed, Event, Reason, Run }
import ./finder { News, Records }
import ./jobs { BadLine }
import ./nodes { Node }
import ./suspicion { Standing, Suspicion }

const strike_given = "given a strike, since it passed though several users' jobs failed on it"
const strike_reboot = "to be rebooted, since it passed but already has a strike"
const recovered = "put back in service by the watch, since it was available again"
pub const spared = "not held for its strikes, since --repeat-holds allows no more such holds"

pub fn ranking(standings: [Standing]) -> Text {
  var rows: List<List<Text>> = [["NODE", "POINTS", "FAILURES"]]
  for Standing { node, suspicion, .. } in standings {
    if suspicion.points == 0 { continue }
    rows.push([node, "{suspicion.points}", "{suspicion.failure_count}"])
  }

  if rows.size == 1 { return "No node is under suspicion.\n" }
  unicode.format_table(rows, [:left, :right, :right])
}

pub fn strikes(counts: Map<Node, Int>) -> Text {
  if counts.is_empty() { return "No node has a strike.\n" }
  var rows: List<List<Text>> = [["NODE", "STRIKES"]]
  for node in counts.keys().sorted_by(node => (-counts[node], node[..])) {
    rows.push([node, "{counts[node]}"])
  }

  unicode.format_table(rows, [:left, :right])
}

pub fn status(records: Records) -> Text {
  var rows: List<List<Text>> = [["NODE", "STATUS"]]
  for node, seat in records.seats {
    role = role_of(node, records.open) else "on its way back to service"
    rows.push([node, if seat is :draining { "{role} (drain ordered)" } else { role }])
  }

  for node, closed in records.held {
    why = outcome(closed)
    rows.push([node, if closed.recovery is none { why } else { "{why} (resume ordered)" }])
  }

  summary = "{records.seats.size} withdrawn for testing, {records.held.size} held for repair\n"
  if rows.size == 1 { summary } else { summary + unicode.format_table(rows, [:left, :left]) }
}

fn role_of(node: Node, open: [Case]) -> Text? {
  case = try open.first_where(each => each.nodes().has(node))
  if case.node == node { "suspect: {next_step(case)}" } else { "trusted partner for {case.node}" }
}

fn next_step(case: Case) -> Str {
  match case.next_step() {
    :test_suspect => "to be tested once it and a partner are empty"
    :check_partner => "its partner is to be tested with another node"
    :reboot => "convicted, and to be rebooted"
    :reboot_for_strike => strike_reboot
    :close(_) => "about to be closed"
  }
}

// Lists each case on record against a node, oldest first.
pub fn evidence(records: Records, node: Node) -> Text {
  var closed = records.past.filter(each => each.case.node == node)
  if records.held.get(node) is some(held) { closed.push(held) }

  var sections = closed.map(each => case_text(each.case) + ending_text(each))
  for case in records.open {
    if case.node == node {
      sections.push("{case_text(case)}  open: {next_step(case)}\n")
    }
  }

  if sections.is_empty() {
    "There's no case on record against {node}.\n"
  } else {
    sections.join("\n")
  }
}

fn case_text(case: Case) -> Text {
  var text = "Case against {case.node}\n"
  if case.reason is :failed_jobs(suspicion) { text.add(failures_text(suspicion)) }
  text.add("  {time(case.opened)}  {reason_text(case.reason)}\n")
  if case.was_rebooted_lately {
    text.add("  (it has been rebooted lately, in an earlier case)\n")
  }

  if case.prior_strikes is some(count) and count > 0 {
    text.add("  (it had {count.with_noun("strike", "strikes")} when this case opened)\n")
  }

  for at, event in case.events {
    ended = time(event.run().ended)
    text.add("  {ended}  {event_text(event)}\n")
    if case.earned_strike_reboot_at(at) { text.add("  {ended}  {strike_reboot}\n") }
  }

  text
}

// How a case ended, for `status`, `evidence` and the log.
fn outcome(closed: Closed) -> Str {
  match closed.ending {
    :passed => "returned to service: it passed a test"
    :inconclusive => "returned to service: its tests convicted nobody"
    :stalled => "returned to service: its tests couldn't be finished in time"
    :overruled => "returned to service by someone else"
    :convicted => "held for repair: it was convicted by its tests"
    :reboot_failed => "held for repair: its reboot failed"
    // The operator goes by this to put a node back, so an outage mustn't hide a conviction.
    :down => if closed.may_recover() {
      "held for repair: it became unavailable while it was withdrawn"
    } else {
      "held for repair: it was convicted by its tests, and then became unavailable"
    }
    :unrecorded => "held for repair: it was found drained, with no record of why"
    :struck_out => "held for repair: it passes its tests but keeps ruining jobs"
  }
}

fn ending_text(closed: Closed) -> Text {
  var text = "  {time(closed.at)}  {outcome(closed)}\n"
  if closed.was_spared() { text.add("  ({spared})\n") }
  if closed.strike is not none { text.add("  {time(closed.at)}  {strike_given}\n") }
  if closed.strike is some(:wiped) {
    text.add("  (wiped since, when it was put back from a hold)\n")
  }

  match closed.recovery {
    some(:resume_ordered) =>
      text.add("  (the watch has begun to put it back, since it was available again)\n")
    some(:put_back(at)) => text.add("  {time(at)}  {recovered}\n")
    none => {}
  }

  text
}

fn failures_text(suspicion: Suspicion) -> Text {
  var text = ""
  unlisted = suspicion.failure_count - suspicion.failures.size
  if unlisted > 0 {
    text.add("  ({unlisted.with_noun("earlier job", "earlier jobs")} not shown)\n")
  }

  for failure in suspicion.failures {
    job = printf.replace_control_chars("job {failure.job} of {failure.user}")
    text.add("  {time(failure.ended)}  {job} failed (+{failure.points})\n")
  }

  text
}

pub fn skipped_jobs(lines: [BadLine]) -> Text? {
  first = try lines.first()
  count = lines.size.with_noun("line", "lines")
  "jobs: skipped {count}, starting with line {first.number}: {first.problem.message}"
}

// A line of the watch's log.
pub fn news(item: News, now: Moment) -> Text {
  (node, text): (Text, Text) = match item {
    :opened(case) => (case.node, reason_text(case.reason))
    :recruited(helper, suspect) => (suspect, "withdrawing {helper} as a trusted partner")
    :replaced(helper, suspect, :blocked_test) =>
      (suspect, "replacing {helper}, since the test can't run with it")
    :replaced(helper, suspect, _) => (suspect, "replacing {helper}, which is slow to drain")
    :ran(suspect, event) => (suspect, event_text(event))
    :reboot_for_strike(suspect) => (suspect, strike_reboot)
    :struck(suspect) => (suspect, strike_given)
    :repaired(held) => (held, "no longer held, since it's back in service")
    :recovering(held) => (held, "to be put back in service, since it's available again")
    :recovered(held) => (held, recovered)
    :closed(closed) => (closed.case.node, outcome(closed))
  }

  "{time(now)} {node}: {text}\n"
}

pub fn order(given: Order) -> Text {
  match given {
    :drain(node) => "drain {node}"
    :resume(node) => "resume {node}"
    :reboot(node) => "reboot {node}"
    :pair_test(first, second) => "test {first} {second}"
  }
}

pub fn time(moment: Moment) -> Text { "{moment.round_down(1s)}".replace(".000Z", "Z") }

fn reason_text(reason: Reason) -> Text {
  match reason {
    :failed_jobs(suspicion) => {
      jobs = suspicion.failure_count.with_noun("failed job", "failed jobs")
      "suspected, with {suspicion.points} points from {jobs}"
    }
    :failed_as_partner(suspect) => "suspected, since it failed with {suspect} and with another node"
    :not_suspected => "not a suspect"
  }
}

fn event_text(event: Event) -> Text {
  match event {
    :trial(trial) => "test of {trial.first} with {trial.second} {run_text(trial.run, "passed")}"
    :reboot(run) => "reboot {run_text(run, "finished")}"
  }
}

fn run_text(run: Run, success: Str) -> Text {
  text = "{if run.has_passed { success } else { "failed" }} after {run.took.seconds()}s"
  if run.note.is_empty() { text } else { "{text} ({run.note})" }
}
