import random

const default_threshold = 150

// Each line is "USER OUTCOME NODES", and the jobs end a second apart, from second 1.
fn history_of(lines: Str) -> History {
  var listing = "", history = History.new()
  for index, line in lines.lines() {
    (user, rest) = line.cut(' ')
    listing.add("j{index + 1} {user} {index + 1} {rest else ""}\n")
  }

  expect history.add_listing(listing, Moment.from_seconds(1_000_000)) == []
  history
}

fn standing(lines: Str, node: Node, findings: Findings = Findings {}) -> Standing {
  rank(history_of(lines), findings).first_where(each => each.node == node) else panic("no jobs")
}

fn points(lines: Str, node: Node, findings: Findings = Findings {}) -> Int {
  standing(lines, node, findings).suspicion.points
}

fn until(node: Node, second: Int) -> Map<Node, Moment> {
  Map.of_pairs([(node, Moment.from_seconds(second))])
}

const good_record = "ann completed other\n".repeat(100)

test "the node that the failures share comes first" {
  ranking = rank(history_of("ann failed a,b\nbob failed b,c\ncy failed b,d\n"), Findings {})
  expect ranking.map(each => "{each.node}={each.suspicion.points}").join(" ")
    == "b=60 a=20 c=20 d=20"
}

test "a failure counts for less the more its user fails elsewhere" {
  expect points(good_record + "ann failed a", "a") == 39
  expect points(good_record + "ann failed other\n".repeat(100) + "ann failed a", "a") == 8
  expect points("ann failed other\n".repeat(100) + "ann failed a", "a") == 0
}

test "a user whose jobs all fail on one node, and nowhere else, is believed" {
  expect points(good_record + "ann failed a\n".repeat(4), "a") == 156
}

test "a user who never succeeds can't get a node withdrawn" (placements: List<(Bool, u8)>) {
  lines = placements.map(((is_wide, times)) => {
    (if is_wide { "eve failed a,b\n" } else { "eve failed c\n" }).repeat(Int(times) + 1)
  })

  for each in rank(history_of(lines.join("")), Findings {}) {
    expect each.suspicion.points < default_threshold
  }
}

test "successes take points off, but earlier ones are no credit" {
  expect points(good_record + "ann failed a\nann completed a", "a") == 19
  expect points(good_record + "ann failed a\nann completed a\nann completed a", "a") == 0
  expect points(good_record + "bob completed a\n".repeat(500) + "ann failed a", "a") == 39
}

test "jobs from before a node was judged don't count against it" {
  findings = Findings { judged_until: until("a", 2) }
  lines = "ann failed a,b\nbob failed a,b\ncy failed a,b"
  expect points(lines, "a", findings) == 20 and points(lines, "b", findings) == 60
}

test "failures that are blamed on one node count against no other, nor against their user" {
  findings = Findings { blamed_until: until("a", 2) }
  lines = "ann failed a,b\nann failed a\nann failed a,b"
  expect standing(lines, "b", findings).suspicion.failures
    == [Failure { job: "j3", user: "ann", ended: Moment.from_seconds(3), points: 20 }]
}

test "a node is trusted after three successes in a row" {
  three = "ann completed b\n".repeat(3)
  expect standing(three, "b").is_trusted
  expect not standing("ann completed b\n".repeat(2), "b").is_trusted
  expect not standing(three + "bob failed b\nann completed b", "b").is_trusted
  expect standing(three + "eve failed c\n".repeat(100) + "eve failed b", "b").is_trusted

  findings = Findings { blamed_until: until("a", 9) }
  expect not standing(three + "bob failed a,b", "b", findings).is_trusted
}

test "only the latest failures are listed" {
  suspicion = standing(good_record + "ann failed a\n".repeat(30), "a").suspicion
  expect suspicion.failure_count == 30 and suspicion.failures.size == 20
  expect suspicion.failures[19].job == "j130"
}

test "on a busy cluster, the bad node stands out and explains the rest" {
  var rng = random.new(each(1..=5)), lines = ""
  for index in 0..1500 {
    user = rng.below(20)
    size = 1 << rng.below(5)
    first = rng.below(101 - size)
    is_ruined = index > 1200 and first <= 42 < first + size
    has_failed = user == 0 or rng.below(10) == 0 or is_ruined
    names = List.filled_by(size, at => "n{first + at}").join(",")
    lines.add("u{user} {if has_failed { "failed" } else { "completed" }} {names}\n")
  }

  history = history_of(lines)
  top = rank(history, Findings {})[0]
  expect top.node == "n42" and top.suspicion.points >= default_threshold

  next = rank(history, Findings { blamed_until: until("n42", 1500) })[0]
  expect next.suspicion.points < default_threshold
}
