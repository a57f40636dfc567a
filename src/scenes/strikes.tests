// Strikes, as the operator sees them.
import server/scenarios { CommandResult }
import /src/main {
  Machines, Site, change_site, evidence_listed, no_strikes, pause, run_strikes, run_watch,
  start_watch, status_listed, stop, strikes_listed, suspect_again, with_cluster, without_times,
}

with Machines = Site()

test "strikes lists the nodes that have any, with most first, for as long as they last"
    with scenarios {
  with_cluster([], () => {
    expect run_strikes()
      == CommandResult { exit_code: 1, stderr: "error: no watch has used state\n" }

    watch = start_watch()
    pause(1m)
    expect strikes_listed() == no_strikes
    for node in ["n6", "n7", "n5", "n7"] { suspect_again([node]) }
    expect strikes_listed() == """
      NODE  STRIKES
      n7          2
      n5          1
      n6          1

      """

    stop(watch)
    saved = scenarios.read_file("state/records.json")
    expect strikes_listed("--strike-life 1s") == no_strikes
    pause(168h - 15m)
    expect strikes_listed() == "NODE  STRIKES\nn7          1\n"
    pause(15m)
    expect strikes_listed() == no_strikes and scenarios.read_file("state/records.json") == saved
  })
}

test "the log, status and evidence say when a strike is the reason for a reboot" with scenarios {
  with_cluster([("n5", :good)], () => {
    watch = start_watch()
    pause(12m)
    change_site(site => site.cluster.accuse("n5", Clock.now()))
    expect scenarios.becomes_true(5m, () => Machines.get().cluster.commands.has("reboot n5"))
    expect status_listed() == """
      2 withdrawn for testing, 0 held for repair
      NODE  STATUS
      n5    suspect: to be rebooted, since it passed but already has a strike
      n0    trusted partner for n5

      """

    pause(5m)
    ending = [
      "test of n5 with n0 passed after 62s",
      "to be rebooted, since it passed but already has a strike",
      "reboot finished after 62s",
      "test of n5 with n0 passed after 62s",
      "returned to service: it passed a test",
      "given a strike, since it passed though several users' jobs failed on it",
    ]

    evidence = evidence_listed("n5")
    expect evidence.lines().last_items(6).map(line => line[24..]) == ending
    expect watch.stdout().lines().last_items(6).map(line => line[25..]) == ending
    expect evidence.count("given a strike") == 2 and evidence.count("to be rebooted") == 1
    expect not evidence.contains("convict") and not watch.stdout().contains("convict")
  })
}

// n4 keeps ruining jobs, n5 ruins only eve's, a reboot cures n6, and n7 was unlucky once.
test "a node that keeps passing is held on its third case, until it's put back" with scenarios {
  with_cluster([], () => {
    change_site(
      site => for _ in 0..80 {
        site.cluster.end_job("eve", "completed", "n0,n1", Clock.now())
      }
    )

    watch = start_watch(cap: 9)
    for nodes in [["n4", "n6", "n7"][..], ["n4", "n6"], ["n4"]] {
      change_site(
        site => for _ in 0..5 { site.cluster.end_job("eve", "failed", "n5", Clock.now()) }
      )
      suspect_again(nodes)
    }

    expect watch.stdout().count("n5: returned to service: it passed a test") == 3
    expect Machines.get().cluster.commands.filter(command => command.starts_with("reboot")).sorted()
      == ["reboot n4", "reboot n6"]
    expect status_listed() == """
      0 withdrawn for testing, 1 held for repair
      NODE  STATUS
      n4    held for repair: it passes its tests but keeps ruining jobs

      """
    expect strikes_listed() == "NODE  STRIKES\nn4          2\nn6          2\nn7          1\n"
    expect watch.stderr() == ""

    stop(watch)
    change_site(site => site.cluster.machines["n4"].state = "up")
    _ = start_watch(cap: 9)
    pause(1m)
    expect strikes_listed() == "NODE  STRIKES\nn6          2\nn7          1\n"
    evidence = evidence_listed("n4")
    expect evidence.count("(wiped since") == 2 and evidence.contains("(it had 2 strikes when")
  })
}

test "at the limit on holds, which is the cap by default, a node returns with a warning"
    with scenarios {
  set_time_limit(120s)
  (option, strikes, warned) = each(
    ("--repeat-holds 0", "n4 3 n5 3 n6 3 n7 3", "n4 n5 n6 n7"),
    ("--repeat-holds 1", "n5 3 n6 3 n7 3 n4 2", "n5 n6 n7"),
    ("--repeat-holds 4", "n4 2 n5 2 n6 2 n7 2", ""),
    ("", "n7 3 n4 2 n5 2 n6 2", "n7"),
  )

  with_cluster([], () => {
    watch = start_watch("--interval 70s {option}")
    for _ in 0..3 {
      suspect_again(["n4", "n5", "n6", "n7"])
      pause(20m)
    }

    expect strikes_listed().words().list()[2..].join(" ") == strikes
    expect without_times(watch.stderr())
      == warned.words()
        .map(node => {
          "warning: {node} is not held for its strikes, since --repeat-holds allows no more such holds\n"
        })
        .join("")
    expect evidence_listed("n7").contains("(not held") == (warned != "")
  })
}

test "--repeat-holds can't be negative" with scenarios {
  with_cluster([], () => {
    refused = run_watch("--repeat-holds -1")
    expect refused.exit_code == 2 and refused.stderr.contains("must be 0 or more")
  })
}

test "--strike-life is a time above zero" with scenarios {
  with_cluster([], () => {
    option = "--strike-life 0s"
    refused = if each(true, false) { run_strikes(option) } else { run_watch(option) }
    expect refused.exit_code == 2 and refused.stderr.contains("must be more than 0s")
  })
}

test "no crash, power cut or disk fault miscounts a strike, or holds a node over the limit"
    with scenarios {
  set_time_limit(120s)
  options = "--repeat-holds 1"
  with_cluster([], () => {
    first = start_watch(options, cap: 5)
    for _ in 0..2 { suspect_again(["n5", "n6"]) }

    // Both are partway through their third cases when the faults begin.
    change_site(site => for node in ["n5", "n6"] { site.cluster.accuse(node, Clock.now()) })
    pause(2m)
    stop(first)
    simulate(() => {
      watch = start_watch(options, cap: 5)
      pause(100s)
      watch.signal(:kill)
      _ = watch.wait_for_exit(1m)
    })

    _ = start_watch(options, cap: 5)
    pause(10m)

    // A fault may kill a test alone. That test has failed, so its node is convicted instead.
    var outcomes = List<Text>()
    for node in ["n5", "n6"] {
      evidence = evidence_listed(node)
      if evidence.contains("(killed by signal") {
        expect evidence.ends_with("held for repair: it was convicted by its tests\n")
        expect strikes_listed().contains("{node}          2")
      } else if Machines.get().cluster.drained().has(node) {
        expect evidence.ends_with("it passes its tests but keeps ruining jobs\n")
        expect strikes_listed().contains("{node}          2")
        outcomes.push("held")
      } else {
        expect strikes_listed().contains("{node}          3")
        outcomes.push("spared")
      }
    }

    expect outcomes.sorted().join(" ") == ["", "held", "held spared"][outcomes.size]
  })
}
