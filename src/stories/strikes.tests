// Giving and wiping strikes, and the reboots and holds that they lead to.
import random
import /src/fake_cluster { Health }
import /src/finder { Cap, Move, Policy, Site, drawn_move, policy_with }

// n5 has a strike, and has just passed the first test of its second case.
fn Site.with_reboot_due() -> Site {
  var site = Site()
  site.try_out("n5")
  site.cluster.commands.clear()
  site.accuse("n5", :good)
  site.run(3)
  expect site.commands() == "drain n5, drain n0, test n5 n0"
  site
}

// Four nodes are accused over and over, and mostly pass. Now and then it's by one user alone.
fn play_repeat_suspects(cap: Cap, seed: u64) -> Site {
  var site = Site(cap), rng = random.new(seed), moves = List<Move>()
  site.restart(Policy {
    ..policy_with(cap),
    strike_life: [30m, 4h, 168h, 168h][rng.below(4)],
    repeat_holds: rng.below(3),
  })

  site.earn_good_record()
  for _ in 0..32 {
    at = 4 + rng.below(4)
    match rng.below(10) {
      0 => for _ in 0..6 {
        moves.append([:set_health(at, :needs_reboot), :list_job(:ann, at, at)])
      }
      1 => moves.push(:accuse(at, Health.all[rng.below(Health.all.size)]))
      2 | 3 => moves.push(:put_back(at))
      else => moves.push(:accuse(at, :good))
    }

    for _ in 0..rng.below(3) { moves.push(drawn_move(edit rng)) }
    moves.push(:rounds(rng.below(8)))
  }

  site.play_to_the_end(moves)
  site
}

test "a node that's returned for passing gets a strike, even if it needed a reboot" {
  (health, expected) = each(
    (Health.good, "n5 1"),
    (Health.needs_reboot, "n5 1"),
    (Health.broken, ""),
    (Health.fails_to_reboot, ""),
  )

  var site = Site()
  site.try_out("n5", health)
  site.restart()
  site.run(1)
  expect site.strikes() == expected
}

test "a case counts only if the failures that it lists are from two users" {
  (later, expected) = each((19, "n5 1"), (20, ""))
  var site = Site()
  site.earn_good_record()
  site.cluster.end_job("bob", "failed", "n5", site.now)
  site.fail_jobs("n5", later)
  site.run(20)
  expect site.endings() == "n5 passed" and site.strikes() == expected
}

test "a partner that passes in a case of its own gets no strike" {
  var site = Site()
  site.cluster.machines["n0"].health = :needs_reboot
  site.try_out("n5")
  site.run(20)
  expect site.endings() == "n0 passed, n5 passed" and site.strikes() == "n5 1"
}

test "a strike lasts from when its case closed, and its case is kept that long" {
  life = each(1h, 168h, 24h * 50)
  var site = Site()
  site.restart(Policy { ..policy_with(3), strike_life: life })
  site.accuse("n5", :good)
  while site.endings() == "" { site.run(1) }
  site.wait(life - 2m)
  site.run(1)
  expect site.strikes() == "n5 1"
  site.run(1)
  expect site.strikes() == ""
  site.run(1)
  expect site.endings() == if life > 24h * 30 { "" } else { "n5 passed" }
}

test "putting back a held node wipes its strikes for good, whatever it was held for" {
  var site = Site()
  site.restart(Policy { ..policy_with(3), strike_life: 24h * 50 })
  for node in ["n5", "n6"] { site.try_out(node) }
  (health, state) =
    each((Health.broken, "up"), (Health.fails_to_reboot, "up"), (Health.good, "drained"))
  site.cluster.machines["n5"].state = state
  site.try_out("n5", health)
  expect site.finder.bench.held.has("n5") and site.strikes() == "n5 1, n6 1"

  site.play(:put_back(5))
  site.run(1)
  expect site.strikes() == "n6 1"

  // The case that held it isn't kept for as long as the one that gave the strike.
  site.wait(24h * 40)
  site.run(1)
  expect site.endings() == "n5 passed, n6 passed" and site.strikes() == "n6 1"
}

test "overruling a case neither gives a strike nor wipes one" {
  var site = Site()
  site.try_out("n5")
  site.accuse("n5", :good)
  site.run(each(2, 3))
  site.play(:put_back(5))
  site.run(5)
  expect site.endings() == "n5 overruled, n5 passed" and site.strikes() == "n5 1"
}

test "a node that passes with one strike is rebooted and tested again, and gets another" {
  var site = Site.with_reboot_due()
  site.play(each(:restart(:as_before), :rounds(0)))
  site.run(20)
  expect site.commands()
    == "drain n5, drain n0, test n5 n0, reboot n5, test n5 n0, resume n5, resume n0"
  expect site.strikes() == "n5 2"
}

test "a node that's rebooted for its strike is held if that fails, or if it's then convicted" {
  (health, ending) = each((Health.fails_to_reboot, "reboot_failed"), (Health.broken, "convicted"))
  var site = Site.with_reboot_due()
  site.cluster.machines["n5"].health = health
  site.run(20)
  expect site.finder.bench.held["n5"].ending.name == ending and site.strikes() == "n5 1"
  expect site.commands().count("reboot") == 1
}

test "a strike is no conviction, so a case that runs out of patience returns its node" {
  var site = Site.with_reboot_due()
  reboots = each(0, 1)
  site.run(reboots)
  site.cluster.machines["n5"].jobs = 1
  site.run(130)
  expect site.endings() == "n5 passed, n5 stalled" and site.cluster.drained() == []
  expect site.commands().count("reboot") == reboots and site.strikes() == "n5 1"
}

test "a case that has rebooted its node for a conviction doesn't do so again for a strike" {
  var site = Site()
  site.try_out("n5")
  site.try_out("n5", :needs_reboot)
  expect site.commands().count("reboot") == 1 and site.strikes() == "n5 2"
}

test "a reboot in an earlier case doesn't excuse a node from the one for its strike" {
  var site = Site()
  site.try_out("n5", :needs_reboot)
  site.try_out("n5")
  expect site.commands().count("reboot") == 2 and site.strikes() == "n5 2"
}

test "a case goes by the strikes that its node had when it opened" {
  (life, reboots) = each((10m, 0), (30m, 1))
  var site = Site()
  site.restart(Policy { ..policy_with(3), strike_life: life })
  site.try_out("n5")
  site.cluster.machines["n5"].jobs = 1
  site.try_out("n5")
  expect site.strikes() == ""
  site.cluster.machines["n5"].jobs = 0
  site.run(10)
  expect site.commands().count("reboot") == reboots
}

test "a node that passes with two strikes is held, even if this case has rebooted it" {
  (health, reboots) = each((Health.good, 0), (Health.needs_reboot, 1))
  var site = Site.with_two_strikes(["n5"], policy_with(3))
  site.wait(73h)
  site.try_out("n5", health)
  expect site.endings() == "n5 passed, n5 passed, n5 struck_out" and site.strikes() == "n5 2"
  expect site.commands().count("reboot") == reboots and site.cluster.drained() == ["n5"]
  expect site.finder.bench.seats.is_empty()
}

test "a node that was rebooted for its strike isn't rebooted if it's convicted in the window" {
  var site = Site.with_two_strikes(["n5"], policy_with(3))
  site.try_out("n5", :needs_reboot)
  expect site.endings().starts_with("n5 convicted") and not site.commands().contains("reboot")
}

test "a node that's held for its strikes takes the blame for the jobs that it shared" {
  var site = Site.with_two_strikes(["n5"], policy_with(3))
  site.now += 1s
  site.cluster.accuse("n5,n6", site.now)
  site.run(20)
  expect site.endings() == "n5 passed, n5 passed, n5 struck_out"
}

test "one user's failures get no node rebooted or held, whatever its strikes" {
  var site = Site()
  strike_count = each(0..=2)
  for _ in 0..strike_count { site.try_out("n5") }
  site.earn_good_record()
  site.cluster.commands.clear()
  for _ in 0..3 {
    site.fail_jobs("n5", 7)
    site.run(20)
  }

  expect site.commands().count("test n5") == 3 and not site.commands().contains("reboot")
  expect site.cluster.drained() == [] and site.scorekeeper.strikes("n5", site.now) == strike_count
}

test "of the cases that close together, only as many are held as the limit allows" {
  (limit, strikes) = each(
    (0, "n5 3, n6 3, n7 3"),
    (1, "n5 2, n6 3, n7 3"),
    (2, "n5 2, n6 2, n7 3"),
    (3, "n5 2, n6 2, n7 2"),
  )

  nodes = ["n5", "n6", "n7"]
  var site = Site.with_two_strikes(nodes, Policy { ..policy_with(7), repeat_holds: limit })
  for node in nodes {
    site.accuse(node, :good)
    site.cluster.machines[node].jobs = 1
  }

  site.run(5)
  for node in nodes { site.cluster.machines[node].jobs = 0 }
  site.run(2)
  site.play(each(:restart(:as_before), :finish(0)))
  expect site.cases().open.size == 3
  site.run(1)
  expect site.cases().open.is_empty()
  expect site.finder.bench.held.size == limit and site.strikes() == strikes
}

test "other holds don't count toward the limit, and a lower one releases nobody" {
  var site = Site.with_two_strikes(["n5", "n6", "n7"], Policy { ..policy_with(3), repeat_holds: 2 })
  site.try_out("n4", :broken)
  for node in ["n5", "n6"] { site.try_out(node) }
  site.restart(Policy { ..policy_with(3), repeat_holds: 1 })
  site.run(5)
  expect site.cluster.drained() == ["n4", "n5", "n6"]

  site.play(:put_back(5))
  site.try_out("n7")
  expect site.cluster.drained() == ["n4", "n6"] and site.strikes() == "n6 2, n7 3"

  site.play(:put_back(6))
  site.try_out("n7")
  expect site.cluster.drained() == ["n4", "n7"] and site.strikes() == "n7 3"
}

test "whatever happens, strikes get nodes rebooted and held just as the rules say" (
  cap: Cap,
  seed: u64,
) {
  _ = play_repeat_suspects(cap, seed)
}

test "the stories of repeat suspects have reboots, holds, wipes and nodes that are spared" {
  var seen = Set<Text>()
  for seed in 0..20 {
    site = play_repeat_suspects(3 + seed % 5, u64(seed))
    site.cases().each_closed(closed => {
      if closed.ending is :struck_out { seen.add("held") }
      if closed.was_spared() { seen.add("spared") }
      if closed.strike is some(:wiped) { seen.add("wiped") }
      if closed.case.has_reboot() and not closed.case.is_convicted() { seen.add("rebooted") }
      if closed.ending is :passed and closed.strike is none and closed.case.prior_strikes != 0 {
        seen.add("not counted")
      }
    })
  }

  expect seen.keys().sorted() == ["held", "not counted", "rebooted", "spared", "wiped"]
}
