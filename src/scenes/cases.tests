// A case from start to end, with tests and reboots that end in every way.
import server/scenarios { CommandResult }
import /src/main {
  Exit, Machines, Site, change_site, evidence_listed, pause, run_status, start_watch, status_listed,
  stop, with_cluster, without_times,
}

with Machines = Site()

test "a broken node is tested, rebooted, tested again and held" with scenarios {
  with_cluster([("n5", :broken)], () => {
    watch = start_watch()
    pause(20m)
    stop(watch)
    expect watch.stderr() == "" and Machines.get().cluster.drained() == ["n5"]
    expect without_times(watch.stdout()) == """
      n5: suspected, with 160 points from 8 failed jobs
      n5: withdrawing n0 as a trusted partner
      n5: test of n5 with n0 failed after 62s (exit code 1)
      n5: withdrawing n1 as a trusted partner
      n5: test of n0 with n1 passed after 62s
      n5: reboot finished after 62s
      n5: test of n5 with n0 failed after 62s (exit code 1)
      n5: withdrawing n1 as a trusted partner
      n5: test of n0 with n1 passed after 62s
      n5: held for repair: it was convicted by its tests

      """
  })
}

test "status and evidence show a case while it's open, and after it has closed" with scenarios {
  with_cluster([("n5", :broken)], () => {
    expect run_status()
      == CommandResult { exit_code: 1, stderr: "error: no watch has used state\n" }

    _ = start_watch()
    pause(4m)
    expect status_listed() == """
      3 withdrawn for testing, 0 held for repair
      NODE  STATUS
      n5    suspect: its partner is to be tested with another node
      n0    trusted partner for n5
      n1    trusted partner for n5

      """
    expect evidence_listed("n5")
      .ends_with("(exit code 1)\n  open: its partner is to be tested with another node\n")

    pause(16m)
    expect status_listed() == """
      0 withdrawn for testing, 1 held for repair
      NODE  STATUS
      n5    held for repair: it was convicted by its tests

      """

    lines = evidence_listed("n5").lines().map(line => "{line}")
    expect lines[0] == "Case against n5"
    expect lines[8..].map(line => line[24..]) == [
      "job 11 of user10 failed (+20)",
      "suspected, with 160 points from 8 failed jobs",
      "test of n5 with n0 failed after 62s (exit code 1)",
      "test of n0 with n1 passed after 62s",
      "reboot finished after 62s",
      "test of n5 with n0 failed after 62s (exit code 1)",
      "test of n0 with n1 passed after 62s",
      "held for repair: it was convicted by its tests",
    ]

    expect evidence_listed("n0") == "There's no case on record against n0.\n"
  })
}

test "two suspects are tested at the same time" with scenarios {
  with_cluster([("n5", :good), ("n6", :good)], () => {
    watch = start_watch(cap: 5)
    expect scenarios.becomes_true(5m, () => Machines.get().cluster.commands.has("test n6 n1"))
    expect Machines.get().cluster.commands.has("test n5 n0")
    expect not watch.stdout().contains("passed")
    pause(5m)
    expect Machines.get().cluster.drained() == []
  })
}

test "the cap that's given is used to the full, and never exceeded" with scenarios {
  cap = each(3, 4, 5)
  with_cluster([("n5", :needs_reboot), ("n6", :needs_reboot)], () => {
    _ = start_watch(cap: cap)
    var most = 0
    for _ in 0..120 {
      pause(10s)
      most = max(most, Machines.get().cluster.drained().size)
    }

    // Four seats are too few for a second case.
    expect most == if cap == 5 { 5 } else { 3 }
  })
}

test "a case waits for as long as the options say" with scenarios {
  (option, state, ending) = each(
    ("--patience", "drained", "returned to service: its tests couldn't be finished in time"),
    ("--reboot-timeout", "unavailable", "held for repair: it became unavailable"),
  )

  with_cluster([("n5", :good)], () => {
    change_site(site => site.cluster.machines["n5"].jobs = 1)
    watch = start_watch("{option} 5m")
    pause(1m)
    change_site(site => site.cluster.machines["n5"].state = state)
    pause(3m)
    expect not watch.stdout().contains(ending)
    pause(3m)
    expect watch.stdout().contains(ending)
  })
}

test "a test that hangs has failed" with scenarios {
  with_cluster([("n5", :good)], () => {
    change_site(site => site.overrides["test"] = (24h, 0))
    watch = start_watch()
    pause(14m)
    expect watch.stdout().contains("test of n5 with n0 failed after 600s (out of time")
  })
}

test "a node that crashes its tests is convicted, and the evidence says how they ended"
    with scenarios {
  (exit, how) = each(
    (Exit.code(128), "exit code 128"),
    (Exit.code(139), "exit code 139"),
    (Exit.code(255), "exit code 255"),
    (Exit.signal(:kill), "killed by signal 9"),
    (Exit.signal(:term), "killed by signal 15"),
  )

  with_cluster([("n5", :broken)], () => {
    change_site(site => site.failed_test = exit)
    _ = start_watch()
    pause(20m)
    evidence = evidence_listed("n5")
    expect evidence.count("test of n5 with n0 failed after 62s ({how})") == 2
    expect evidence.ends_with("held for repair: it was convicted by its tests\n")
  })
}

test "a test that crashes on every node convicts none" with scenarios {
  with_cluster([("n5", :broken)], () => {
    change_site(site => site.overrides["test"] = (1s, 139))
    watch = start_watch("--patience 3m")
    pause(25m)
    expect watch.stdout().contains("n5: returned to service: its tests convicted nobody")
    expect not watch.stdout().contains("reboot") and Machines.get().cluster.drained() == []
  })
}

test "a reboot that fails or hangs gets its node held" with scenarios {
  (delay, how) = each((1m, "60s (exit code 1"), (24h, "1800s (out of time"))
  with_cluster([("n5", :needs_reboot)], () => {
    change_site(site => site.overrides["reboot"] = (delay, 1))
    watch = start_watch()
    pause(45m)
    expect watch.stdout().contains("n5: reboot failed after {how}")
    expect watch.stdout().ends_with("n5: held for repair: its reboot failed\n")
    expect Machines.get().cluster.drained() == ["n5"]
  })
}

test "a command that can't do its job is no evidence, and is tried again" with scenarios {
  verb = each("jobs", "nodes", "drain", "test", "reboot", "resume")
  code: u8 = each(2, if verb == "test" { 127 } else { 139 })
  with_cluster([("n5", :needs_reboot)], () => {
    change_site(site => site.overrides[verb] = (1s, code))
    watch = start_watch()
    pause(12m)
    expect watch.stderr().contains("warning: {verb}")
    expect watch.stderr().contains(": exit code {code}: no luck")

    change_site(site => site.overrides.clear())
    pause(12m)
    expect watch.stdout().count("failed after") == 1 and Machines.get().cluster.drained() == []
    expect watch.stdout().contains("n5: returned to service: it passed a test")
  })
}
