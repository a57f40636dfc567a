// Replacing a helper that is slow to drain.
import random
import /src/bench { Order }
import /src/fake_cluster { FakeCluster, Health }
import /src/finder { Cap, Site }
import /src/nodes { Node }
import /src/timekeeper { Round, Timekeeper }

// The cap is full, and the witness n1 has just been let go for n7, the only idle node.
fn Site.with_witness_let_go() -> Site {
  var site = Site()
  site.accuse("n5", :broken)
  site.give_jobs(except: ["n0", "n5"])
  site.run(30)
  site.cluster.machines["n7"].jobs = 0
  site.start_round()
  expect site.commands() == "drain n5, drain n0, test n5 n0, drain n1, resume n1"
  site
}

fn Site.start_timed_round(edit self, edit timekeepers: Map<Node, Timekeeper>) {
  (before, held_count) = (copy @cases().open, @finder.bench.held.size)
  in_use = @finder.bench.seats.keys().filter(node => {
    @running.any(order => order is :pair_test(_, _) | :reboot(_) and order.involves(node))
  })

  @start_round()
  (seen, seats) = (@finder.bench.survey, @finder.bench.seats)
  spare = seen.nodes.keys()[3..].filter(node => {
    seen.state(node) is :up and not seats.has(node) and @has_passed_last.get(node) != false
  })

  // A hold may free its seat after the other cases have had their turn in this round.
  has_room = seats.size + @finder.bench.held.size - held_count < @finder.policy.cap
  round = Round { now: @now, seen, in_use, spare, has_room }
  for case in @cases().open {
    earlier = before.first_where(other => other.node == case.node) else continue
    edit keeper = timekeepers.get_or_insert(case.node, Timekeeper { started: @started })
    keeper.see(earlier, case, round)
  }
}

// The first three nodes are the suspects. The rest are good, but they get long jobs, and their
// drains fail or hang.
fn play_slow_partners(cap: Cap, seed: u64) -> Site {
  var site = Site(cap), rng = random.new(seed), timekeepers = Map<Node, Timekeeper>()
  size = 5 + rng.below(7)
  site.cluster = FakeCluster(size, site.now)
  for at in 0..3 { site.accuse("n{at}", Health.all[rng.below(3)]) }
  for at in 3..size {
    site.cluster.machines["n{at}"].jobs = rng.below(3)
    site.cluster.machines["n{at}"].can_drain = rng.below(3) > 0
  }

  bad = site.cluster.machines.keys().filter(node => site.cluster.machines[node].health is not :good)
  hanging: Order = :drain("n{3 + rng.below(3)}")
  for _ in 0..100 {
    edit machine = site.cluster.machines["n{3 + rng.below(size - 3)}"]
    match rng.below(60) {
      0..=7 => machine.jobs = 0
      8..=29 => if machine.state == "up" { machine.jobs += 1 }
      30 | 31 => machine.can_drain = not machine.can_drain
      32 => {
        site.restart()
        timekeepers.clear()
      }
      else => {}
    }

    site.start_timed_round(edit timekeepers)
    for at in reverse 0..site.running.size {
      if rng.below(if site.running[at] == hanging { 15 } else { 2 }) == 0 { site.finish(at) }
    }

    site.expect_cap_is_kept()
  }

  site.run_to_the_end(Set.of(bad))
  site
}

test "a partner that's still up after the wait is replaced, even by a busy node" {
  var site = Site()
  site.accuse("n5", :good)
  site.give_jobs(except: ["n5"])
  site.cluster.machines["n0"].can_drain = false
  site.run(11)
  expect site.replaced() == []
  site.run(1)
  expect site.replaced() == ["n0"] and site.commands().ends_with("drain n0, drain n1")
}

test "a partner that still has jobs is kept until a trusted node is idle" {
  var site = Site()
  site.accuse("n5", :good)
  site.give_jobs(except: ["n5"])
  site.run(30)
  site.cluster.machines["n7"].jobs = 0
  site.run(2)
  expect site.commands() == "drain n5, drain n0, resume n0, drain n7, test n5 n7"
}

test "a replaced node counts toward the cap until it's back, even across a crash" {
  var site = Site.with_witness_let_go()
  site.play(each(:restart(:as_before), :lose(0)))
  site.run(3)
  expect site.commands().ends_with("resume n1, resume n1, drain n7, test n0 n7")
}

test "a replacement that has to wait for room still has to be idle" {
  var site = Site.with_witness_let_go()
  site.cluster.machines["n7"].jobs = 1
  site.run(8)
  site.cluster.machines["n8"].jobs = 0
  site.run(2)
  expect site.commands().ends_with("resume n1, drain n8, test n0 n8")
}

test "a place that's still empty after another wait goes to a busy node" {
  var site = Site.with_witness_let_go()
  site.cluster.machines["n7"].jobs = 1
  site.run(9)
  expect site.commands().ends_with("resume n1")
  site.run(1)
  expect site.commands().ends_with("resume n1, drain n10")
}

test "a place that's still empty after another wait goes to the replaced node if no other is left" {
  var site = Site.with_witness_let_go()
  for name, edit machine in site.cluster.machines {
    if name is not "n0" | "n1" | "n5" { machine.take_out() }
  }

  site.run(10)
  expect site.commands().ends_with("resume n1, drain n1")
}

test "a partner that's unavailable is waited for, and not replaced" {
  var site = Site()
  site.accuse("n5", :good)
  site.run(2)
  site.cluster.machines["n0"].take_out()
  site.run(29)
  site.cluster.machines["n0"].end_outage()
  site.run(1)
  expect site.commands() == "drain n5, drain n0, test n5 n0"
}

test "a replaced node is chosen last in its own case, and as usual in the next" {
  var site = Site()
  site.accuse("n5", :needs_reboot)
  site.cluster.machines["n0"].can_drain = false
  site.run(12)
  site.cluster.machines["n0"].can_drain = true
  site.run(20)
  expect site.commands().contains("test n5 n1, drain n10, test n1 n10")

  next = each("n5", "n6")
  site.accuse(next, :good)
  site.run(3)
  expect site.commands().ends_with("test {next} n0") and site.endings() == "n5 passed"
}

test "a replaced node is the witness if no other is left" {
  var site = Site()
  site.cluster = FakeCluster(3, site.now)
  site.accuse("n2", :broken)
  site.cluster.machines["n0"].can_drain = false
  site.run(12)
  site.cluster.machines["n0"].can_drain = true
  site.run(20)
  expect site.endings() == "n2 convicted" and site.commands().contains("test n1 n0")
}

test "replacing partners doesn't restart a case's patience" {
  var site = Site()
  site.cluster = FakeCluster(20, site.now)
  site.accuse("n5", :broken)
  for name, edit machine in site.cluster.machines { machine.can_drain = name == "n5" }
  site.run(121)
  expect site.endings() == ""
  site.run(1)
  expect site.endings() == "n5 stalled" and Set.of(site.replaced()).size == 11
}

test "a partner gets the wait again for a job that's left over from a long test" {
  (minutes, replaced) = each((9, ""), (10, "n0"))
  var site = Site()
  site.accuse("n5", :broken)
  site.run(2)
  for _ in 0..15 { site.start_round() }
  site.finish(0)
  site.cluster.machines["n0"].jobs = 1
  site.run(minutes)
  site.cluster.machines["n0"].jobs = 0
  site.run(20)
  expect site.replaced().join("") == replaced and site.endings() == "n5 convicted"
}

test "the partner of a suspect's last try is kept for its check" {
  var site = Site()
  site.accuse("n5", :broken)
  for node in ["n0", "n10"] { site.cluster.machines[node].health = :broken }
  while site.commands().count("test n5") < 3 { site.run(1) }
  site.cluster.machines["n2"].jobs = 1
  site.run(30)
  site.cluster.machines["n2"].jobs = 0
  site.run(2)
  expect site.commands().ends_with("test n5 n2, drain n3, test n2 n3, reboot n5, resume n3")
}

test "however partners are held up, no suspect waits on one that another could replace" (
  cap: Cap,
  seed: u64,
) {
  _ = play_slow_partners(cap, seed)
}

test "the stories of slow partners replace some under every cap" {
  cap = each(3..=7)
  expect any seed in 0..10 { play_slow_partners(cap, u64(seed)).replaced().size >= 3 }
}
