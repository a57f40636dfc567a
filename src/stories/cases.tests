// How a case opens, goes from test to test, and ends.
import /src/fake_cluster { FakeCluster, Health }
import /src/finder { Site, policy_with }

test "a good node is tested once and put back, and its old failures don't accuse it again" {
  var site = Site()
  site.accuse("n5", :good)
  site.run(20)
  expect site.commands() == "drain n5, drain n0, test n5 n0, resume n5, resume n0"
}

test "a node that a reboot cures is put back, and held if it goes bad again" {
  var site = Site()
  site.accuse("n5", :needs_reboot)
  site.run(20)
  expect site.commands()
    == "drain n5, drain n0, test n5 n0, drain n1, test n0 n1, "
      + "reboot n5, resume n1, test n5 n0, resume n5, resume n0"

  site.accuse("n5", :needs_reboot)
  site.run(20)
  expect site.endings() == "n5 convicted, n5 passed"
  expect site.cluster.commands.count(command => command == "reboot n5") == 1
}

test "a node whose reboot fails is held, and its partners go back" {
  var site = Site()
  site.accuse("n5", each(:fails_to_reboot, :dies_on_reboot))
  site.run(20)
  site.cluster.machines["n5"].end_outage()
  site.run(5)
  expect site.endings() == "n5 reboot_failed" and site.cluster.drained() == ["n5"]
}

test "a broken node is held, and the nodes that shared its jobs are left alone" {
  var site = Site(cap: 7)
  site.accuse("n5", :broken)
  site.cluster.accuse("n4,n5,n6", site.now)
  site.run(30)
  expect site.endings() == "n5 convicted" and site.cluster.drained() == ["n5"]
  expect site.finder.bench.seats.is_empty()
}

test "nodes that share all their failures are tested in turn until the bad one is found" {
  var site = Site(cap: 7)
  site.cluster.machines["n5"].health = :broken
  site.cluster.accuse("n4,n5,n6", site.now)
  site.run(30)
  expect site.endings() == "n4 passed, n5 convicted"
}

test "a suspect finishes its job first, and the partner is one that has none" {
  var site = Site()
  site.accuse("n5", :good)
  for node in ["n0", "n5"] { site.cluster.machines[node].jobs = 1 }
  site.run(20)
  expect site.commands() == "drain n5"

  site.cluster.machines["n5"].jobs = 0
  site.run(2)
  expect site.commands() == "drain n5, drain n1, test n5 n1"
}

test "a good node that's convicted because its partner recovered is only rebooted" {
  var site = Site()
  site.accuse("n5", :good)
  site.cluster.machines["n0"].health = :needs_reboot
  site.run(3)
  site.cluster.machines["n0"].health = :good
  site.run(20)
  expect site.endings() == "n5 passed" and site.commands().contains("reboot n5")
}

test "a test that always fails convicts nobody, and the suspicion doesn't spread far" {
  var site = Site()
  site.cluster = FakeCluster(60, site.now)
  for _, edit machine in site.cluster.machines { machine.health = :broken }
  site.accuse("n5", :broken)
  site.run(120)
  expect site.cases().past.size == 4 and site.cases().past.all(each => each.ending is :inconclusive)
  expect site.cluster.drained() == [] and not site.commands().contains("reboot")
}

test "many suspects all get their turn under any cap" {
  var site = Site(cap: each(3..=8))
  for node in ["n4", "n5", "n6", "n7"] { site.accuse(node, :broken) }
  site.run(60)
  expect site.endings() == "n4 convicted, n5 convicted, n6 convicted, n7 convicted"
}

test "a cap that's too low for the open cases is refused" {
  var site = Site(cap: 5)
  for node in ["n4", "n5"] { site.accuse(node, :broken) }
  site.run(2)
  expect site.restart(policy_with(4)) fails :cap_too_low(5)
}

test "a held node that the operator puts back starts afresh" {
  var site = Site()
  site.accuse("n5", :broken)
  site.run(20)
  site.cluster.machines["n5"].state = "up"
  site.run(10)
  expect site.finder.bench.held.is_empty() and site.cluster.drained() == []

  site.accuse("n5", :needs_reboot)
  site.run(20)
  expect site.endings() == "n5 convicted, n5 passed"
}

test "a suspect that the operator puts back isn't drained again" {
  var site = Site()
  site.accuse("n5", :broken)
  site.run(3)
  site.cluster.machines["n5"].state = "up"
  site.run(10)
  expect site.endings() == "n5 overruled"
  expect site.commands() == "drain n5, drain n0, test n5 n0, resume n0"
}

test "a suspect that goes down is waited for, and then held without a conviction" {
  (minutes, ending) = each((29, "n5 passed"), (31, "n5 down"))
  var site = Site()
  site.accuse("n5", :good)
  site.run(2)
  site.cluster.machines["n5"].state = "unavailable"
  site.run(minutes)
  site.cluster.machines["n5"].state = "drained"
  site.run(10)
  expect site.endings() == ending and site.finder.bench.seats.is_empty()
}

test "a suspect that never empties is put back in the end" {
  var site = Site()
  site.accuse("n5", :broken)
  site.cluster.machines["n5"].jobs = 1
  site.run(130)
  expect site.endings() == "n5 stalled" and site.commands() == "drain n5, resume n5"
}

test "a convicted node whose case stalls is held" {
  var site = Site()
  site.accuse("n5", :broken)
  while not site.commands().contains("reboot") { site.run(1) }
  site.give_jobs(except: ["n5"])  // so that its partner can't be replaced
  site.run(130)
  expect site.endings() == "n5 convicted" and site.cluster.drained() == ["n5"]
  expect site.commands().ends_with("reboot n5, resume n1, resume n0")
}

test "a case isn't given up because the watch was stopped for a while" {
  var site = Site()
  site.accuse("n5", :good)
  site.run(1)
  site.now += 10h
  site.restart()
  site.run(10)
  expect site.endings() == "n5 passed"
}

test "a node that was drained by a watch whose records are lost is held" {
  var site = Site()
  site.cluster.machines["n5"].state = "drained"
  site.run(3)
  expect site.endings() == "n5 unrecorded" and site.commands() == ""
}

test "a conviction isn't overruled just because the records have lost the node's seat" {
  var site = Site()
  site.accuse("n5", :broken)
  while not site.commands().contains("reboot") { site.run(1) }

  var records = site.finder.records()
  _ = records.seats.swap_remove("n5")
  site.restart(records: records)
  site.run(130)
  expect site.endings() == "n5 convicted" and site.cluster.drained() == ["n5"]
}

test "a second conviction skips the reboot only if one cured the node within the window" {
  (earlier, time, endings) = each(
    (Health.needs_reboot, 71h, "n5 convicted, n5 passed"),
    (Health.needs_reboot, 73h, "n5 passed, n5 passed"),
    (Health.good, 1h, "n5 passed, n5 passed"),
  )

  var site = Site()
  site.accuse("n5", earlier)
  site.run(20)
  site.wait(time)
  site.accuse("n5", :needs_reboot)
  site.run(20)
  expect site.endings() == endings
}

test "a closed case is kept for 30 days, and for as long as its node is held" {
  (time, endings) = each((24h * 29, "n5 convicted, n6 passed"), (24h * 31, "n5 convicted"))
  var site = Site()
  site.accuse("n5", :broken)
  site.accuse("n6", :good)
  site.run(40)
  site.wait(time)
  site.run(1)
  expect site.endings() == endings
}
