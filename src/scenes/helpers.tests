// Helpers that are slow to drain, or whose tests can't run.
import server/scenarios
import /src/main {
  Machines, Site, change_site, pause, run_watch, start_watch, with_cluster, without_times,
}

with Machines = Site()

test "a bad node is convicted though one partner never drains, and the next never empties"
    with scenarios {
  with_cluster([("n5", :broken)], () => {
    change_site(site => site.cluster.machines["n0"].can_drain = false)
    watch = start_watch("--patience 30m")
    expect scenarios.becomes_true(12m, () => Machines.get().cluster.commands.has("drain n1"))
    change_site(site => site.cluster.machines["n1"].jobs = 1)
    pause(25m)
    expect watch.stdout().ends_with("n5: held for repair: it was convicted by its tests\n")
    expect Machines.get().cluster.drained() == ["n5"]
  })
}

test "--partner-wait is a time above zero, after which the log names the replaced node"
    with scenarios {
  with_cluster([("n5", :good)], () => {
    refused = run_watch("--partner-wait 0s")
    expect refused.exit_code == 2 and refused.stderr.contains("must be more than 0s")

    change_site(site => site.cluster.machines["n0"].can_drain = false)
    watch = start_watch("--partner-wait 2m")
    pause(2m)
    expect not watch.stdout().contains("replacing")
    pause(4m)
    expect without_times(watch.stdout()) == """
      n5: suspected, with 160 points from 8 failed jobs
      n5: withdrawing n0 as a trusted partner
      n5: replacing n0, which is slow to drain
      n5: withdrawing n1 as a trusted partner
      n5: test of n5 with n1 passed after 62s
      n5: returned to service: it passed a test
      n5: given a strike, since it passed though several users' jobs failed on it

      """
  })
}

test "bad nodes are convicted though no test can run with their first partner" with scenarios {
  cap = each(3, 5)
  with_cluster([("n5", :broken), ("n6", :broken)], () => {
    change_site(site => site.cluster.machines["n0"].can_be_tested = false)
    watch = start_watch("--patience 10m --partner-wait 2m", cap: cap)

    pause(35m)
    expect watch.stdout().contains("n5: replacing n0, since the test can't run with it\n")
    expect watch.stdout().count("held for repair: it was convicted by its tests") == 2
    expect Machines.get().cluster.drained() == ["n5", "n6"]
  })
}

// The suspect is n7, and the others are chosen in order. A pair gets a try every 30 s, so its third
// is the first that's past the wait.
test "whichever nodes can't be tested, a case gets past three of them and no more" (
  can_be_tested: [Bool; 8],
  is_broken: Bool,
) with scenarios {
  set_time_limit(120s)
  var passed_over = List<Text>(), needed = if is_broken { 2 } else { 1 }
  for at in 0..7 {
    if needed == 0 { break }
    if can_be_tested[at] and can_be_tested[7] { needed -= 1 } else { passed_over.push("n{at}") }
  }

  with_cluster([("n7", if is_broken { :broken } else { :good })], () => {
    change_site(
      site => for at in 0..8 {
        site.cluster.machines["n{at}"].can_be_tested = can_be_tested[at]
      }
    )

    watch = start_watch("--patience 12m --partner-wait 50s")

    ending = match (passed_over.size, is_broken) {
      (4.., _) => "its tests couldn't be finished in time"
      (_, true) => "it was convicted by its tests"
      (_, false) => "it passed a test"
    }

    expect scenarios.becomes_true(25m, () => watch.stdout().contains(ending))
    expect watch.stdout().count("replacing") == min(passed_over.size, 3)
    tests = Machines.get().cluster.commands.filter(command => command.starts_with("test"))
    for node in passed_over.first_items(3) {
      expect watch.stdout().contains("replacing {node}")
      expect tests.count(command => command.ends_with(node)) == 3
    }

    pause(2m)
    expect Machines.get().cluster.drained().join("")
      == if is_broken and passed_over.size <= 3 { "n7" } else { "" }
  })
}

test "if no test can run, a case drains four partners and no more" with scenarios {
  with_cluster([("n7", :good)], () => {
    change_site(site => site.overrides["test"] = (1s, 2))
    _ = start_watch("--partner-wait 1m")
    pause(30m)
    expect Machines.get().cluster.commands.filter(command => command.starts_with("drain"))
      == ["drain n7", "drain n0", "drain n1", "drain n2", "drain n3"]
  })
}
