// Which failed jobs open a case, and which are put down to another node or to broken code.
import random
import /src/fake_cluster { Health }
import /src/finder { Cap, Policy, Site, policy_with }

// Each failure is a new user's, and is worth 20 points.
fn Site.ruin_larger_jobs(edit self, node: Str, count: Int) {
  @now += 1s
  for _ in 0..count {
    @cluster.end_job("user{@cluster.job_count}", "failed", "{node},n11", @now)
    for _ in 0..3 {
      @cluster.end_job("bob", "completed", node, @now)
      @cluster.end_job("bob", "completed", "n10,n11", @now)
    }
  }
}

// A window of a few rounds, so that jobs leave it while cases are open. A user can earn little of a
// record in that time, so the threshold is low too.
fn Site.with_short_window(cap: Cap, minutes: Int) -> Site {
  var site = Site(cap)
  site.restart(Policy { ..policy_with(cap), window: 1m * minutes, threshold: 50 })
  site
}

// Bob's jobs keep the nodes from n6 on trusted.
fn Site.run_with_partners(edit self) {
  for _ in 0..3 {
    @cluster.end_job("bob", "completed", "n6,n7,n8,n9,n10,n11", @now)
  }

  @run(1)
}

// Ann's code is mostly broken, while nodes go bad or down and her jobs leave the window.
fn play_broken_code(cap: Cap, seed: u64) -> Site {
  var rng = random.new(seed)
  var site = Site.with_short_window(cap, 4 + rng.below(12))
  for _ in 0..30 {
    at = rng.below(6)
    match rng.below(16) {
      0 | 1 => for _ in 0..30 { site.cluster.end_job("ann", "completed", "n11", site.now) }
      2 => site.play(:set_health(at, Health.all[rng.below(Health.all.size)]))
      3 => site.play(:accuse(at, Health.all[rng.below(Health.all.size)]))
      4 => site.list_job(:stranger, at, min(at + 1, 5))
      5 => site.play(if rng.below(2) == 0 { :take_out(at) } else { :put_back(at) })
      6..=12 => for _ in 0..1 + rng.below(3) { site.fail_jobs("n{rng.below(6)}", 1 + rng.below(3)) }
      else => {}
    }

    site.run_with_partners()
  }

  site
}

test "failures on a node that someone else took out don't accuse its neighbors" {
  var site = Site()
  site.cluster.machines["n5"].state = "unavailable"
  site.cluster.accuse("n4,n5,n6", site.now)
  site.run(5)
  expect site.commands() == ""
}

test "failures on a node that's left out of the listing don't accuse its neighbors" {
  var site = Site()
  site.cluster.leaves_out_unavailable = true
  site.cluster.machines["n5"].take_out()
  site.cluster.accuse("n4,n5,n6", site.now)
  site.run(5)
  expect site.commands() == ""
}

test "a user who breaks her code gets no node withdrawn, even once she has mended it" {
  var site = Site(cap: 7)
  site.earn_good_record()
  for block in ["n0,n1,n2", "n3,n4,n5", "n6,n7,n8"] { site.fail_jobs(block, 5) }
  site.run(3)
  site.earn_good_record()
  site.run(3)
  expect site.commands() == ""
}

test "a bad node is found during a widespread run, with partners that the run has failed on" {
  var site = Site()
  site.earn_good_record()
  for at in 0..12 { site.fail_jobs("n{at}", 4) }
  site.accuse("n5", :broken)
  site.run(20)
  expect site.endings() == "n5 convicted" and site.commands().contains("test n5 n0")
  expect site.finder.bench.held["n5"].case.reason is :failed_jobs(evidence)
    and evidence.failure_count == 8
    and evidence.failures.all(failure => failure.user != "ann")
}

test "a case that opened before its run was widespread carries on, and no other follows it" {
  var site = Site()
  site.earn_good_record()
  site.fail_jobs("n5", 5)
  site.run(1)
  for node in ["n6", "n7"] { site.fail_jobs(node, 5) }
  site.run(20)
  expect site.commands() == "drain n5, drain n0, test n5 n0, resume n5, resume n0"
}

test "a node that ruins only larger jobs is found, with those jobs as its evidence" {
  var site = Site()
  site.cluster.machines["n5"].health = :broken
  site.ruin_larger_jobs("n5", 100)
  site.run(20)
  expect site.endings() == "n5 convicted"
    and site.finder.bench.held["n5"].case.reason is :failed_jobs(evidence)
    and (evidence.points, evidence.failure_count) == (2000, 100)
}

test "a node whose last jobs completed is a partner, unless it has the threshold's points" {
  (failures, partner) = each((7, "n0"), (8, "n1"))
  var site = Site()
  site.restart(Policy { ..policy_with(3), threshold: 160 })
  site.accuse("n5", :good)
  site.run(1)
  site.ruin_larger_jobs("n0", failures)
  site.run(1)
  expect site.commands() == "drain n5, drain {partner}"
}

test "however jobs and rounds interleave, no case opens on a job of a widespread run" (
  cap: Cap,
  seed: u64,
) {
  var site = Site(cap), rng = random.new(seed)
  site.earn_good_record()
  for _ in 0..20 {
    match rng.below(12) {
      0 => site.cluster.end_job("ann", "completed", "n11", site.now)
      1 => site.accuse("n{rng.below(6)}", :good)
      2 => site.play(:put_back(rng.below(6)))
      3..=7 => site.fail_jobs("n{rng.below(6)}", 3 + rng.below(4))
      else => {}
    }

    site.run(1)
  }

  // Every node is good, so no partner fails.
  for news in site.news {
    if news is :opened(case) { expect case.reason is :failed_jobs(_) }
  }
}

test "no case opens on a widespread run as nodes go bad and jobs leave the window" (
  cap: Cap,
  seed: u64,
) {
  _ = play_broken_code(cap, seed)
}

test "the stories of broken code have convictions, and cases that outlast their jobs" {
  var has_conviction = false, has_outlasted = false, has_believed_ann = false
  for seed in 0..20 {
    site = play_broken_code(3 + seed % 5, u64(seed))
    site.cases().each_closed(closed => if closed.case.reason is :failed_jobs(evidence) {
      if closed.case.is_convicted() { has_conviction = true }
      for failure in evidence.failures {
        if closed.at - failure.ended > site.finder.policy.window { has_outlasted = true }
        if failure.user == "ann" { has_believed_ann = true }
      }
    })
  }

  expect has_conviction and has_outlasted and has_believed_ann
}

// She fails on all six nodes in every round, so her run is widespread wherever the window starts.
test "however long broken code goes on, the bad node is the only one that gets a case" (
  cap: Cap,
  seed: u64,
) {
  var rng = random.new(seed)
  var site = Site.with_short_window(cap, 4 + rng.below(12))
  (bad, goes_bad_in) = ("n{rng.below(6)}", rng.below(20))
  for _ in 0..100 { site.cluster.end_job("ann", "completed", "n11", site.now) }
  for round in 0..40 {
    for at in 0..6 {
      for _ in 0..2 + rng.below(2) { site.cluster.end_job("ann", "failed", "n{at}", site.now) }
    }

    if round == goes_bad_in { site.accuse(bad, :broken) }
    site.run_with_partners()
  }

  expect site.endings() == "{bad} convicted" and site.cases().open.is_empty()
}
