// Which nodes are chosen as helpers, and what happens to one that turns out to be bad.
import /src/fake_cluster { FakeCluster }
import /src/finder { Site }

test "a bad partner doesn't get a good node convicted, and gets a case of its own" {
  var site = Site(cap: each(3, 5))
  site.accuse("n5", :good)
  site.cluster.machines["n0"].health = :broken
  site.run(40)
  expect site.endings() == "n0 convicted, n5 passed" and not site.commands().contains("reboot n5")
}

test "a partner that the operator puts back is replaced" {
  var site = Site()
  site.accuse("n5", :good)
  site.cluster.machines["n0"].jobs = 1
  for at in 1..12 {
    site.cluster.machines["n{at}"].jobs = if at == 5 { 0 } else { 2 }
  }

  site.run(5)
  site.cluster.machines["n0"].state = "up"
  site.run(1)
  expect site.commands() == "drain n5, drain n0, drain n1"
}

test "a partner that goes down before its check convicts nobody" {
  var site = Site()
  site.accuse("n5", :good)
  site.cluster.machines["n0"].health = :broken
  site.run(3)
  site.cluster.machines["n0"].state = "unavailable"
  site.run(50)
  expect site.endings() == "n0 down, n5 passed" and site.cluster.drained() == []
}

test "a node that failed a test, or that the operator took back, is no partner for a window" {
  (time, partner) = each((71h, "n1"), (73h, "n0"))
  var site = Site()
  site.accuse("n5", :broken)
  site.run(2)

  // The operator takes back the partner while a job delays its test, or the suspect after the test.
  (jobs, taken) = each((1, "n0"), (0, "n5"))
  site.cluster.machines["n0"].jobs = jobs
  site.run(1)
  site.cluster.machines["n0"].jobs = 0
  site.cluster.machines[taken].state = "up"
  site.cluster.machines["n5"].health = :good
  site.run(20)
  site.wait(time)
  site.accuse("n6", :good)
  site.run(20)
  expect site.cluster.commands.has("test n6 {partner}")
}

test "a partner that failed twice gets its case only within the window" {
  (time, endings) = each((71h, "n0 convicted, n5 passed"), (73h, "n5 passed"))
  var site = Site()
  site.accuse("n5", :good)
  site.cluster.machines["n0"].health = :broken
  while not site.commands().contains("resume n0") { site.run(1) }

  // It's back in service, and someone takes it out before there's room for its case.
  site.run(1)
  site.cluster.machines["n0"].take_out()
  site.run(20)
  site.wait(time)
  site.cluster.machines["n0"].end_outage()
  site.run(30)
  expect site.endings() == endings
}

test "a partner that failed twice gets one case, whenever the clock is set back" {
  var site = Site()
  site.now += 2h
  site.accuse("n5", :good)
  site.cluster.machines["n0"].health = :broken
  while not site.commands().contains("test n0 n1") { site.run(1) }
  site.cluster.machines["n0"].health = :good
  site.run(each(0..12))
  site.now -= 30m
  site.run(60)
  expect site.endings() == "n0 passed, n5 passed"
}

test "a node with a strike is a partner after the busy ones, for as long as the strike lasts" {
  (time, partner) = each((167h, "n1"), (168h, "n0"))
  var site = Site()
  site.try_out("n0")
  site.wait(time)
  site.give_jobs(except: ["n0", "n5"])
  site.accuse("n5", :good)
  site.run(2)
  expect site.commands().ends_with("drain n5, drain {partner}")
}

test "a node with a strike is a partner before one that was replaced" {
  var site = Site()
  site.cluster = FakeCluster(4, site.now)
  site.try_out("n2")
  site.wait(1m)
  site.accuse("n3", :broken)
  site.cluster.machines["n0"].can_drain = false
  site.run(12)
  site.cluster.machines["n0"].can_drain = true
  site.run(5)
  expect site.replaced() == ["n0"] and site.commands().contains("test n3 n1, drain n2, test n1 n2")
}
