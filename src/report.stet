// The text that's shown to the operator.
import unicode
import ./bench { Order }
import ./cases { Event, Run }
import ./finder { News }
import ./jobs { BadLine }
import ./suspicion { Standing, Suspicion }

pub fn ranking(standings: [Standing]) -> Text {
  var rows: List<List<Text>> = [["NODE", "POINTS", "FAILURES"]]
  for Standing { node, suspicion, .. } in standings {
    if suspicion.points == 0 { continue }
    rows.push([node, "{suspicion.points}", "{suspicion.failure_count}"])
  }

  if rows.size == 1 { return "No node is under suspicion.\n" }
  unicode.format_table(rows, [:left, :right, :right])
}

pub fn skipped_jobs(lines: [BadLine]) -> Text? {
  first = try lines.first()
  count = lines.size.with_noun("line", "lines")
  "jobs: skipped {count}, starting with line {first.number}: {first.problem.message}"
}

// A line of the watch's log.
pub fn news(item: News, now: Moment) -> Text {
  (node, text): (Text, Text) = match item {
    :opened(case) => (case.node, "suspected, with {points(case.suspicion)}")
    :recruited(helper, suspect) => (suspect, "withdrawing {helper} as a trusted partner")
    :ran(suspect, event) => (suspect, event_text(event))
    :closed(closed) => (closed.case.node, closed.ending.description)
  }

  "{time(now)} {node}: {text}\n"
}

pub fn order(given: Order) -> Text {
  match given {
    :drain(node) => "drain {node}"
    :resume(node) => "resume {node}"
    :reboot(node) => "reboot {node}"
    :pair_test(first, second) => "test {first} {second}"
  }
}

pub fn time(moment: Moment) -> Text { "{moment.round_down(1s)}".replace(".000Z", "Z") }

fn points(suspicion: Suspicion) -> Text {
  "{suspicion.points} points from {suspicion.failure_count.with_noun("failed job", "failed jobs")}"
}

fn event_text(event: Event) -> Text {
  match event {
    :trial(trial) => "test of {trial.first} with {trial.second} {run_text(trial.run, "passed")}"
    :reboot(run) => "reboot {run_text(run, "finished")}"
  }
}

fn run_text(run: Run, success: Str) -> Text {
  text = "{if run.has_passed { success } else { "failed" }} after {run.took.seconds()}s"
  if run.note.is_empty() { text } else { "{text} ({run.note})" }
}
