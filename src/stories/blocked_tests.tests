// Replacing a helper whose test can't run.
import random
import /src/fake_cluster { Health, Machine }
import /src/finder { Cap, Site, drawn_move }

// The first test of n5, with n0, has just been tried and couldn't run.
fn Site.with_blocked_test(blocking: Str, health: Health = :good) -> Site {
  var site = Site()
  site.accuse("n5", health)
  site.give_jobs(except: ["n0", "n5"])
  site.cluster.machines[blocking].can_be_tested = false
  site.run(3)
  expect site.commands() == "drain n5, drain n0, test n5 n0"
  site
}

// Tests can't run with some of the nodes, which change now and then.
fn play_blocked_tests(cap: Cap, seed: u64) -> Site {
  var site = Site(cap), rng = random.new(seed)
  for at in 4..7 { site.accuse("n{at}", Health.all[rng.below(3)]) }
  for _ in 0..4 {
    for _, edit machine in site.cluster.machines { machine.can_be_tested = rng.below(3) > 0 }
    for _ in 0..10 {
      site.play(if rng.below(2) == 0 { :rounds(7) } else { drawn_move(edit rng) })
      site.expect_cap_is_kept()
    }
  }

  for _, edit machine in site.cluster.machines { machine.can_be_tested = true }
  site.run_to_the_end(Set.of(site.cluster.machines.keys()))
  site
}

test "a partner whose test still can't run after the wait is replaced, even by a busy node" {
  var site = Site.with_blocked_test("n0")
  site.run(10)
  expect site.replaced() == []
  site.run(1)
  expect site.replaced() == ["n0"] and site.commands().ends_with("test n5 n0, resume n0, drain n1")
}

test "a partner isn't replaced for a test that hasn't been tried since the wait ran out" {
  var site = Site.with_blocked_test("n5")
  site.cluster.machines["n5"].take_out()
  site.run(20)
  site.cluster.machines["n5"] = Machine { state: "drained" }
  site.run(2)
  expect site.replaced() == [] and site.endings() == "n5 passed"
}

test "a test that runs starts the wait again for the same pair" {
  var site = Site.with_blocked_test("n0", :needs_reboot)
  site.run(9)
  site.cluster.machines["n0"].can_be_tested = true
  site.cluster.machines["n1"].jobs = 0
  while not site.commands().contains("reboot") { site.run(1) }
  site.cluster.machines["n0"].can_be_tested = false
  site.run(11)
  expect site.replaced() == []
  site.run(1)
  expect site.replaced() == ["n0"]
}

test "a partner that can't be tested is kept while no node could replace it" {
  var site = Site.with_blocked_test("n0")
  for name, edit machine in site.cluster.machines {
    if name is not "n0" | "n5" { machine.take_out() }
  }

  site.run(60)
  expect site.replaced() == []
  site.cluster.machines["n7"].end_outage()
  site.run(1)
  expect site.commands().ends_with("test n5 n0, resume n0, drain n7")
}

test "a case replaces three partners that can't be tested, and three more after a restart" {
  var site = Site()
  site.accuse("n5", :good)
  site.cluster.machines["n5"].can_be_tested = false

  // One that's slow to drain isn't among the three.
  site.cluster.machines["n0"].can_drain = false
  site.run(100)
  expect site.replaced() == ["n0", "n1", "n10", "n11"]
  site.cluster.machines["n0"].can_drain = true
  site.restart()
  site.run(100)
  expect site.replaced()[4..] == ["n2", "n0", "n1"] and site.endings() == ""
}

test "the rules hold whichever tests can't run" (cap: Cap, seed: u64) {
  _ = play_blocked_tests(cap, seed)
}

test "the stories of tests that can't run replace partners under every cap" {
  cap = each(3..=7)
  expect any seed in 0..10 { play_blocked_tests(cap, u64(seed)).replaced().size >= 3 }
}
