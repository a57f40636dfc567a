// Saved records: those of today, those of earlier versions, and damaged ones.
import server/scenarios { CommandResult, write_file }
import /src/main {
  Machines, Site, change_site, evidence_listed, no_strikes, pause, run_strikes, run_watch,
  start_watch, status_listed, stop, strikes_listed, suspect_again, with_cluster, without_times,
}

with Machines = Site()

// These have open, held and past cases, and a node in each kind of seat.
const sample_records: [u8] = embed "records.json"

// A case with a passed test, as it was saved before there were strikes.
fn old_case(node: Str, now: Moment) -> Text {
  (
    `{"node":"NODE","opened":"NOW","reason":{"failed_jobs":{"points":78,"failure_count":2,`
      + `"failures":[{"job":"1","user":"ann","ended":"NOW","points":39},`
      + `{"job":"2","user":"bob","ended":"NOW","points":39}]}},"was_rebooted_lately":false,`
      + `"events":[{"trial":{"first":"NODE","second":"n0",`
      + `"run":{"has_passed":true,"ended":"NOW","took":1.5,"note":""}}}]}`
  )
    .replace("NODE", node)
    .replace("NOW", "{now}")
}

test "evidence tells each saved case against a node, whether it's past, held or open"
    with scenarios {
  with_cluster([], () => {
    write_file("state/records.json", sample_records)
    expect evidence_listed("a") == """
      Case against a
        (1 earlier job not shown)
        2027-01-01T00:10:00Z  job 1 of ann failed (+39)
        2027-01-01T00:20:00Z  job 2 of bob failed (+39)
        2027-01-01T00:30:00Z  suspected, with 117 points from 3 failed jobs
        2027-01-01T00:50:00Z  test of a with p1 passed after 60s
        2027-01-01T01:00:00Z  returned to service: it passed a test
        2027-01-01T01:00:00Z  given a strike, since it passed though several users' jobs failed on it

      Case against a
        (2 earlier jobs not shown)
        2027-01-01T01:40:00Z  job 5 of ann failed (+39)
        2027-01-01T01:50:00Z  job 6 of cy failed (+39)
        2027-01-01T02:00:00Z  suspected, with 156 points from 4 failed jobs
        (it had 1 strike when this case opened)
        2027-01-01T02:10:00Z  test of a with p1 passed after 60s (198 Gb/s)
        2027-01-01T02:10:00Z  to be rebooted, since it passed but already has a strike
        2027-01-01T02:20:00Z  reboot finished after 60s
        2027-01-01T02:30:00Z  test of a with p1 failed after 60s (exit code 1: link down)
        2027-01-01T02:40:00Z  test of p1 with p2 passed after 60s
        2027-01-01T03:00:00Z  held for repair: it was convicted by its tests

      """
    expect evidence_listed("c") == """
      Case against c
        2027-01-01T04:05:00Z  suspected, since it failed with a and with another node
        open: to be tested once it and a partner are empty

      """
  })
}

test "status gives the part that each saved node plays, and a watch needs room for them all"
    with scenarios {
  with_cluster([], () => {
    write_file("state/records.json", sample_records)
    expect status_listed() == """
      5 withdrawn for testing, 2 held for repair
      NODE  STATUS
      b     suspect: its partner is to be tested with another node
      p1    trusted partner for b
      p2    trusted partner for b (drain ordered)
      c     suspect: to be tested once it and a partner are empty (drain ordered)
      p3    on its way back to service
      a     held for repair: it was convicted by its tests
      d     held for repair: it became unavailable while it was withdrawn (resume ordered)

      """
    expect run_watch(cap: 4) == CommandResult {
      exit_code: 1,
      stderr: "error: --cap has to be at least 5 until the open cases have closed\n",
    }
  })
}

test "strikes refuses records that are cut off" with scenarios {
  with_cluster([], () => {
    write_file("state/records.json", `{"seats":`)
    result = run_strikes()
    expect result.exit_code == 1 and result.stdout == "" and result.stderr.contains("damaged")
  })
}

test "damaged records stop the watch, and aren't overwritten" with scenarios {
  with_cluster([], () => {
    write_file("state/records.json", "[1")
    result = run_watch()
    expect result.exit_code == 1 and result.stderr.contains("the records in state are damaged")
    expect scenarios.read_file("state/records.json") == "[1"
  })
}

test "records that both count and hold a node stop the watch" with scenarios {
  with_cluster([("n5", :broken)], () => {
    watch = start_watch()
    pause(20m)
    stop(watch)
    saved = scenarios.read_file("state/records.json") else panic("the watch saves its records")
    write_file("state/records.json", saved.replace(`"seats":{}`, `"seats":{"n5":"returning"}`))
    expect run_watch() == CommandResult {
      exit_code: 1,
      stderr: "error: the records in state are damaged: a hold is wrong\n",
    }
  })
}

test "a cap has to leave room for a conviction, and for the open cases" with scenarios {
  with_cluster([("n5", :broken), ("n6", :broken)], () => {
    expect run_watch(cap: 2).exit_code == 2
    watch = start_watch(cap: 5)
    pause(2m)
    stop(watch)
    expect run_watch() == CommandResult {
      exit_code: 1,
      stderr: "error: --cap has to be at least 5 until the open cases have closed\n",
    }
  })
}

test "the cases in old records give no strikes, whether they were closed or open" with scenarios {
  with_cluster([], () => {
    now = Clock.now()
    change_site(site => site.cluster.machines["n5"].state = "drained")
    write_file(
      "state/records.json",
      `{"seats":{"n5":"out"},"open":[`
        + old_case("n5", now)
        + `],"held":{},"past":[{"case":`
        + old_case("n6", now)
        + `,"ending":"passed","at":"`
        + "{now}"
        + `"}]}`,
    )

    watch = start_watch()
    pause(2m)
    expect without_times(watch.stdout()) == "n5: returned to service: it passed a test\n"
    expect strikes_listed() == no_strikes
    suspect_again(["n6"])
    expect strikes_listed() == "NODE  STRIKES\nn6          1\n"
  })
}
