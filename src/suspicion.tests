import random
import ./runs_model

const default_threshold = 150

// Each line is "USER OUTCOME NODES", and the jobs end a second apart, from second 1.
fn history_of(lines: Str) -> History {
  var listing = "", history = History.new()
  for index, line in lines.lines() {
    (user, rest) = line.cut(' ')
    listing.add("j{index + 1} {user} {index + 1} {rest else ""}\n")
  }

  expect history.add_listing(listing, Moment.from_seconds(1_000_000)) == []
  history
}

fn standing(lines: Str, node: Node, findings: Findings = Findings {}) -> Standing {
  rank(history_of(lines), findings).first_where(each => each.node == node) else panic("no jobs")
}

fn points(lines: Str, node: Node, findings: Findings = Findings {}) -> Int {
  standing(lines, node, findings).suspicion.points
}

fn until(node: Node, second: Int) -> Map<Node, Moment> {
  Map.of_pairs([(node, Moment.from_seconds(second))])
}

const good_record = "ann completed other\n".repeat(100)

test "the node that the failures share comes first" {
  ranking = rank(history_of("ann failed a,b\nbob failed b,c\ncy failed b,d\n"), Findings {})
  expect ranking.map(each => "{each.node}={each.suspicion.points}").join(" ")
    == "b=60 a=20 c=20 d=20"
}

test "a failure counts for less the more its user fails elsewhere" {
  expect points(good_record + "ann failed a", "a") == 39
  expect points(good_record + "ann failed other\n".repeat(100) + "ann failed a", "a") == 8
  expect points("ann failed other\n".repeat(100) + "ann failed a", "a") == 0
}

test "a user whose jobs all fail on one node, and nowhere else, is believed" {
  expect points(good_record + "ann failed a\n".repeat(4), "a") == 156
}

test "a user who never succeeds can't get a node withdrawn" (placements: List<(Bool, u8)>) {
  lines = placements.map(((is_wide, times)) => {
    (if is_wide { "eve failed a,b\n" } else { "eve failed c\n" }).repeat(Int(times) + 1)
  })

  for each in rank(history_of(lines.join("")), Findings {}) {
    expect each.suspicion.points < default_threshold
  }
}

test "successes take points off, but earlier ones are no credit" {
  expect points(good_record + "ann failed a\nann completed a", "a") == 19
  expect points(good_record + "ann failed a\nann completed a\nann completed a", "a") == 0
  expect points(good_record + "bob completed a\n".repeat(500) + "ann failed a", "a") == 39
}

test "jobs from before a node was judged don't count against it" {
  findings = Findings { judged_until: until("a", 2) }
  lines = "ann failed a,b\nbob failed a,b\ncy failed a,b"
  expect points(lines, "a", findings) == 20 and points(lines, "b", findings) == 60
}

test "failures that are blamed on one node count against no other, nor against their user" {
  findings = Findings { blamed_until: until("a", 2) }
  lines = "ann failed a,b\nann failed a\nann failed a,b"
  expect standing(lines, "b", findings).suspicion.failures
    == [Failure { job: "j3", user: "ann", ended: Moment.from_seconds(3), points: 20 }]
}

test "a node is trusted after three successes in a row" {
  three = "ann completed b\n".repeat(3)
  expect standing(three, "b").is_trusted
  expect not standing("ann completed b\n".repeat(2), "b").is_trusted
  expect not standing(three + "bob failed b\nann completed b", "b").is_trusted
  expect standing(three + "eve failed c\n".repeat(100) + "eve failed b", "b").is_trusted

  findings = Findings { blamed_until: until("a", 9) }
  expect not standing(three + "bob failed a,b", "b", findings).is_trusted
}

fn failing_on(placements: Str) -> Text {
  placements.words().map(nodes => "ann failed {nodes}\n").join("")
}

test "a widespread run is no repeat on its nodes, and doesn't break their successes" {
  run = failing_on("a a a b b b c c") + "ann completed other\n"
  expect points(good_record + run + "ann failed a", "a") == 38  // Three repeats would make it 32.
  expect standing("bob completed a\n".repeat(2) + run + "bob completed a", "a").is_trusted
}

test "only the jobs within the window make up a run" {
  var history = history_of(failing_on("a a a b b b c c") + good_record)
  expect rank(history, Findings {})[0].suspicion.points == 0

  history.forget_before(Moment.from_seconds(2))
  expect rank(history, Findings {})[0].suspicion.failure_count == 3
}

test "only the latest failures are listed" {
  suspicion = standing(good_record + "ann failed a\n".repeat(30), "a").suspicion
  expect suspicion.failure_count == 30 and suspicion.failures.size == 20
  expect suspicion.failures[19].job == "j130"
}

test "on a busy cluster, the bad node stands out and explains the rest" {
  var rng = random.new(each(1..=5)), lines = ""
  for index in 0..1500 {
    user = rng.below(20)
    size = 1 << rng.below(5)
    first = rng.below(101 - size)
    is_ruined = index > 1200 and first <= 42 < first + size
    has_failed = user == 0 or rng.below(10) == 0 or is_ruined
    names = List.filled_by(size, at => "n{first + at}").join(",")
    lines.add("u{user} {if has_failed { "failed" } else { "completed" }} {names}\n")
  }

  history = history_of(lines)
  top = rank(history, Findings {})[0]
  expect top.node == "n42" and top.suspicion.points >= default_threshold

  next = rank(history, Findings { blamed_until: until("n42", 1500) })[0]
  expect next.suspicion.points < default_threshold
}

// Two users' jobs, mostly failures on n0 to n7. They're listed out of order, with many ties.
fn drawn_listing(edit rng: random.Rng) -> Text {
  var listing = ""
  for id in 0..rng.below(70) {
    user = if rng.below(3) == 0 { "bob" } else { "ann" }
    placement = List.filled_by(1 + rng.below(2), _ => "n{rng.below(8)}").join(",")
    result: Text = match rng.below(16) {
      0 => "completed other"
      1 => "canceled {placement}"
      else => "failed {placement}"
    }

    listing.add("j{id} {user} {1 + rng.below(12)} {result}\n")
  }

  listing
}

// In these histories every failure is worth some points, and no success clears any.
test "a failure counts against its nodes unless its run is widespread" (seed: u64) {
  var rng = random.new(seed), listing = ""
  for at in 0..20 {
    listing.add("a{at} ann 0 completed other\nb{at} bob 0 completed other\n")
  }

  listing.add(drawn_listing(edit rng))

  // The watch gets its jobs in listings that overlap.
  var history = History.new()
  for part in [listing.lines().first_items(rng.below(110)).join("\n"), listing] {
    expect history.add_listing(part, Moment.from_seconds(12)) == []
  }

  (blamed_until, judged_until) = (rng.below(13), rng.below(13))
  findings = Findings {
    blamed_until: until("n0", blamed_until),
    judged_until: until("n1", judged_until),
  }

  accusing = runs_model.accusing_jobs(runs_model.read_listing(listing), job => {
    job.nodes.has("n0") and job.ended <= blamed_until
  })

  for Standing { node, suspicion, .. } in rank(history, findings) {
    expected = accusing
      .filter(job => job.nodes.has(node) and (node != "n1" or job.ended > judged_until))
      .map(job => job.id)

    expect suspicion.failure_count == expected.size
    expect suspicion.failures.map(failure => failure.job) == expected.last_items(20)
    expect (suspicion.points == 0) == expected.is_empty()
  }
}

type Blocks = Int where 3 <= it <= 10
type Rounds = Int where 3 <= it <= 6

test "code that fails all over a healthy cluster leaves every node clear and trusted" (
  successes_before: u8,
  successes_after: u8,
  blocks: Blocks,
  rounds: Rounds,
  is_block_by_block: Bool,
) {
  var lines = "ann completed other\n".repeat(3 + 4 * Int(successes_before))
  for block in 0..blocks { lines.add("bob completed a{block},b{block}\n".repeat(3)) }
  for at in 0..blocks * rounds {
    block = if is_block_by_block { at / rounds } else { at % blocks }
    lines.add("ann failed a{block},b{block}\n")
  }

  lines.add("ann completed other\n".repeat(Int(successes_after)))
  for each in rank(history_of(lines), Findings {}) {
    expect each.suspicion == Suspicion {} and each.is_trusted
  }
}

data DrawnJob { user: Text, has_failed: Bool, nodes: List<Text> }

// Every failure is on a or b, so that no run is widespread, whichever jobs are left out. Each size
// of job has its own rate of failure.
fn drawn_jobs(seed: u64) -> List<DrawnJob> {
  var rng = random.new(seed)
  rates = [rng.below(4), rng.below(6)]
  List.filled_by(rng.below(150), _ => {
    var nodes: List<Text> = [["a", "b", "c"][rng.below(3)]]
    if rng.below(2) == 0 { nodes.push(["a", "b", "c", "d"][rng.below(4)]) }
    has_failed = nodes[0] != "c" and rng.below(5) < rates[Set.of(nodes).size - 1]
    DrawnJob { user: "u{rng.below(4)}", has_failed, nodes }
  })
}

// `place` gives the nodes to list a job with, or none to leave it out.
fn standings_of(
  jobs: [DrawnJob],
  findings: Findings,
  place: fn(DrawnJob) -> List<Text>?,
) -> Map<Node, Standing> {
  var listing = "", history = History.new()
  for at, job in jobs {
    nodes = place(job) else continue
    outcome = if job.has_failed { "failed" } else { "completed" }
    listing.add("j{at} {job.user} {at} {outcome} {nodes.join(",")}\n")
  }

  expect history.add_listing(listing, Moment.from_seconds(1000)) == []
  Map.of(rank(history, findings), each => (copy each.node, copy each))
}

test "a node is suspected as if no job's size mattered, or by its larger jobs if they say more" (
  seed: u64,
  judged_until: u8,
  blamed_until: u8,
) {
  jobs = drawn_jobs(seed)
  findings = Findings {
    judged_until: until("a", judged_until / 4),
    blamed_until: until("b", blamed_until / 4),
  }

  widened = standings_of(jobs, findings, job => job.nodes + ["extra"])
  larger = standings_of(jobs, findings, job => {
    if Set.of(job.nodes).size > 1 { copy job.nodes } else { none }
  })

  for node, actual in standings_of(jobs, findings, job => copy job.nodes) {
    (first, second) = (widened[node].suspicion, larger.get(node)?.suspicion else Suspicion {})

    // No number of single-node jobs hides what the larger ones show.
    expect actual.suspicion.points >= second.points
    expect actual.suspicion == if second.points > first.points { second } else { first }
    expect actual.is_trusted == widened[node].is_trusted
  }
}
