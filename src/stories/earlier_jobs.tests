// No job counts in two cases against a node, whichever clock is wrong.
import /src/cases { Case }
import /src/fake_cluster { Health }
import /src/finder { Policy, Site, policy_with }

// Runs n5's case until the round that closes it, whose listing has eight more failures that are 55
// s ahead.
fn Site.close_with_jobs_ahead(edit self, nodes: Str, health: Health) {
  @accuse("n5", health)
  while not @cases().open.any(case => case.next_step() is :close(_)) { @run(1) }
  @cluster.accuse(nodes, @now + 1m + 55s)
  @run(1)
  expect @cases().open.is_empty()
}

test "a job counts against a node only if it ends after the last that its case saw listed" {
  (later, endings) = each((55s, "n5 passed"), (56s, "n5 passed, n5 passed"))
  var site = Site()
  site.close_with_jobs_ahead("n5", :good)
  site.cluster.accuse("n5", site.now + later)
  site.restart()
  site.run(20)
  expect site.endings() == endings
}

test "a convicted node takes the blame for the jobs that had been listed, though they were ahead" {
  var site = Site()
  site.close_with_jobs_ahead("n5,n6", :broken)
  site.run(20)
  expect site.endings() == "n5 convicted"
}

test "a case is kept until its earlier jobs have left the window" {
  var site = Site()
  site.restart(Policy { ..policy_with(3), window: 24h * 40 })
  site.close_with_jobs_ahead("n5", :good)
  closed_at = site.now
  site.run(3)
  site.now = closed_at + 24h * 40 - 30s
  site.run(1)
  expect site.cases().open.is_empty() and site.endings() == "n5 passed"
  site.run(1)
  expect site.endings() == ""
}

test "a partner that's held has the jobs that had been listed on it as its earlier ones" {
  var site = Site()
  site.accuse("n5", :good)
  site.run(2)
  site.cluster.machines["n0"].take_out()
  site.run(30)
  site.cluster.accuse("n0", site.now + 1m + 55s)
  site.run(1)
  site.play(:put_back(0))
  site.run(20)
  expect site.endings() == "n0 down, n5 passed"
}

test "a case that closes by a clock that was set back doesn't undo an earlier one, even an old one" {
  var site = Site()
  site.try_out("n5")
  var records = site.finder.records()
  first = records.past[0].case
  records.past = [
    Case { ..first, last_job: none }.close(:passed, first.opened - 1h),
    Case { node: "n5", opened: first.opened, reason: :not_suspected }.close(
      :down,
      first.opened - 2h,
    ),
  ]

  site.restart(records: records)
  site.run(20)
  expect site.cases().past.size == 2
}
