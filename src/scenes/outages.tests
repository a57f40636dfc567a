// Holding nodes for an outage, and putting them back with --return-after.
import server/scenarios { HostProcess, write_file }
import /src/main {
  Machines, Site, change_site, evidence_listed, pause, run_watch, start_watch, status_listed, stop,
  strikes_listed, with_cluster, without_times,
}

with Machines = Site()

fn start_returning_watch(wait: Str) -> HostProcess { start_watch("--reboot-timeout 2m {wait}") }

fn set_power(is_on: Bool) {
  change_site(
    site => for _, edit machine in site.cluster.machines {
      if is_on { machine.end_outage() } else { machine.take_out() }
    }
  )
}

// n5 gets a strike, and the power is cut in its second case, once its partner n0 has drained.
fn hold_for_outage(wait: Str) {
  watch = start_returning_watch(wait)
  change_site(site => site.cluster.accuse("n5", Clock.now()))
  pause(4m)
  change_site(site => site.cluster.accuse("n5", Clock.now()))
  expect scenarios.becomes_true(5m, () => Machines.get().cluster.drained().has("n0"))
  set_power(false)
  pause(4m)
  stop(watch)
}

const both_down = """
  0 withdrawn for testing, 2 held for repair
  NODE  STATUS
  n5    held for repair: it became unavailable while it was withdrawn
  n0    held for repair: it became unavailable while it was withdrawn

  """

const convict_down = "held for repair: it was convicted by its tests, and then became unavailable"

// n7 is held too, but not for the outage, so it stays out.
test "a watch with --return-after puts back the nodes that an earlier one held for an outage"
    with scenarios {
  with_cluster([], () => {
    change_site(site => site.cluster.machines["n7"].state = "drained")
    hold_for_outage(each("", "--return-after 1m"))
    set_power(true)
    for wait in ["", "--return-after 1h"] {
      earlier = start_returning_watch(wait)
      pause(3m)
      stop(earlier)
    }

    expect status_listed() == """
      0 withdrawn for testing, 3 held for repair
      NODE  STATUS
      n7    held for repair: it was found drained, with no record of why
      n5    held for repair: it became unavailable while it was withdrawn
      n0    held for repair: it became unavailable while it was withdrawn

      """

    watch = start_returning_watch("--return-after 1m")
    pause(3m)
    expect watch.stderr() == "" and without_times(watch.stdout()) == """
      n5: to be put back in service, since it's available again
      n0: to be put back in service, since it's available again
      n5: put back in service by the watch, since it was available again
      n0: put back in service by the watch, since it was available again

      """
    expect status_listed() == """
      0 withdrawn for testing, 1 held for repair
      NODE  STATUS
      n7    held for repair: it was found drained, with no record of why

      """
    expect strikes_listed() == "NODE  STRIKES\nn5          1\n"
    for node in ["n5", "n0"] {
      evidence = evidence_listed(node)
      expect evidence.lines().last_items(2).map(line => line[24..]) == [
        "held for repair: it became unavailable while it was withdrawn",
        "put back in service by the watch, since it was available again",
      ]
    }
  })
}

// Each listing that shows them as unavailable starts the wait again.
test "nodes stay held while the power comes and goes" with scenarios {
  with_cluster([], () => {
    hold_for_outage("--return-after 1m")
    _ = start_returning_watch("--return-after 1m")
    pause(15s)
    for round in 0..20 {
      set_power(round % 2 == 0)
      pause(30s)
    }

    expect status_listed() == both_down
  })
}

test "status and evidence show a node whose resume keeps failing, until it's back" with scenarios {
  with_cluster([], () => {
    hold_for_outage("")
    set_power(true)
    change_site(site => site.overrides["resume"] = (1s, each(1, 2)))
    watch = start_returning_watch("--return-after 1m")
    pause(3m)
    expect watch.stderr().count("warning: resume n5: exit code") == 4
    expect status_listed() == both_down.replace("withdrawn\n", "withdrawn (resume ordered)\n")
    expect evidence_listed("n5")
      .ends_with("(the watch has begun to put it back, since it was available again)\n")

    change_site(site => site.overrides.clear())
    pause(1m)
    expect status_listed() == "0 withdrawn for testing, 0 held for repair\n"
  })
}

test "no crash, power cut or disk fault wipes the strike of a node that's being put back"
    with scenarios {
  set_time_limit(120s)
  with_cluster([], () => {
    hold_for_outage("")
    set_power(true)
    simulate(() => {
      watch = start_returning_watch("--return-after 10s")
      pause(70s)
      watch.signal(:kill)
      _ = watch.wait_for_exit(1m)
    })

    // This watch puts back neither node, but sees any that's back already.
    drained = Machines.get().cluster.drained()
    expect drained.all(node => status_listed().contains(node))
    without_option = start_returning_watch("")
    pause(1m)
    stop(without_option)
    expect Machines.get().cluster.drained() == drained
    expect ["n0", "n5"].all(node => status_listed().contains(node) == drained.has(node))

    _ = start_returning_watch("--return-after 10s")
    pause(2m)
    expect status_listed() == "0 withdrawn for testing, 0 held for repair\n"
    expect strikes_listed() == "NODE  STRIKES\nn5          1\n"
    expect evidence_listed("n5").count("put back in service by the watch") == 1
  })
}

test "the log, status and evidence say that a node was convicted before it went down"
    with scenarios {
  with_cluster([("n5", :broken)], () => {
    watch = start_returning_watch("--return-after 1m")
    expect scenarios.becomes_true(10m, () => watch.stdout().contains("reboot finished"))
    set_power(false)
    pause(4m)
    set_power(true)
    pause(4m)
    expect watch.stdout().contains("n5: {convict_down}\n")
    expect watch.stdout().contains("n0: held for repair: it became unavailable while")
    expect status_listed().ends_with("1 held for repair\nNODE  STATUS\nn5    {convict_down}\n")
    expect evidence_listed("n5").ends_with("{convict_down}\n")
  })
}

test "a hold in old records says so too" with scenarios {
  with_cluster([], () => {
    write_file(
      "state/records.json",
      """
        \{"held":\{"a":\{"ending":"down","at":"2027-01-01T01:00:00Z","case":\{
          "node":"a","opened":"2027-01-01T00:00:00Z","reason":\{"failed_jobs":\{}},"events":[
            \{"trial":\{"first":"a","second":"p1",
              "run":\{"has_passed":false,"ended":"2027-01-01T00:10:00Z","took":1,"note":""}}},
            \{"trial":\{"first":"p1","second":"p2",
              "run":\{"has_passed":true,"ended":"2027-01-01T00:20:00Z","took":1,"note":""}}}]}}}}
        """,
    )
    expect status_listed().ends_with("a     {convict_down}\n")
    expect evidence_listed("a").ends_with("{convict_down}\n")
  })
}

test "--return-after is a time above zero" with scenarios {
  with_cluster([], () => {
    refused = run_watch("--return-after 0s")
    expect refused.exit_code == 2 and refused.stderr.contains("must be more than 0s")
  })
}
