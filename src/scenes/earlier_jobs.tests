// No job counts in two cases against a node, whichever clock is wrong.
import server/scenarios
import /src/main {
  Machines, Site, change_site, evidence_listed, pause, start_watch, stop, strikes_listed,
  with_cluster,
}

with Machines = Site()

type Seconds = Int where 0 <= it <= 60

// The jobs that each of the node's cases lists.
fn jobs_in_cases(node: Str) -> List<Text> {
  evidence = evidence_listed(node)
  evidence.split_text("\n\n").map(case => {
    case.lines()
      .filter_map(line => if line.words().list() is [_, "job", id, ..] { id } else { none })
      .join(" ")
  })
}

test "one bout of failures gives one strike, though the scheduler's clock is ahead" with scenarios {
  with_cluster([], () => {
    change_site(site => {
      site.cluster.accuse("n5", Clock.now() + 55s)
      for verb in ["test", "reboot"] { site.overrides[verb] = (0s, 0) }
    })

    for _ in 0..2 {
      watch = start_watch("--interval 5s")
      pause(3m)
      stop(watch)
    }

    expect evidence_listed("n5").count("Case against") == 1
    expect strikes_listed() == "NODE  STRIKES\nn5          1\n"
  })
}

test "one bout of failures gives one strike, though the watch's clock is set back" with scenarios {
  with_cluster([("n5", :good)], () => {
    _ = start_watch()
    expect scenarios.becomes_true(5m, () => Machines.get().test_began is not none)
    scenarios.move_clock(-1h)
    pause(15m)
    expect evidence_listed("n5").count("Case against") == 1
    expect strikes_listed() == "NODE  STRIKES\nn5          1\n"
  })
}

// More jobs fail as n5 drains, and the upset comes at any time after they were listed.
test "whatever the clocks say, only the jobs that come after a case open another" (
  ahead: Seconds,
  upset_after: Seconds,
  set_back: Seconds,
  is_restarted: Bool,
  is_listing_late: Bool,
) with scenarios {
  set_time_limit(120s)
  with_cluster([], () => {
    change_site(site => {
      site.cluster.accuse("n5", Clock.now() + 1s * ahead)
      site.cluster.machines["n5"].jobs = 1
      for verb in ["test", "reboot"] { site.overrides[verb] = (0s, 0) }
    })

    var watch = start_watch("--interval 5s")
    pause(20s)
    change_site(site => site.cluster.accuse("n5", Clock.now() + 1s * ahead))
    pause(11s)
    change_site(site => site.cluster.machines["n5"].jobs = 0)
    pause(500ms * upset_after)
    scenarios.move_clock(-2s * set_back)
    if is_listing_late { change_site(site => site.overrides["jobs"] = (1s, 2)) }
    if is_restarted {
      watch.signal(:kill)
      _ = watch.wait_for_exit(1m)
      watch = start_watch("--interval 5s")
    }

    pause(30s)
    change_site(site => { _ = site.overrides.swap_remove("jobs") })
    pause(3m)
    expect jobs_in_cases("n5") == ["4 5 6 7 8 9 10 11"]

    change_site(site => site.cluster.accuse("n5", Clock.now()))
    expect scenarios.becomes_true(
      3m,
      () => watch.stdout().count("n5: suspected") == if is_restarted { 1 } else { 2 },
    )
    expect jobs_in_cases("n5") == ["4 5 6 7 8 9 10 11", "20 21 22 23 24 25 26 27"]
  })
}
