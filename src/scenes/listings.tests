// Listings of jobs and nodes that are late, stale or incomplete.
import server/scenarios { HostProcess }
import /src/fake_cluster { Machine }
import /src/main {
  Machines, Site, change_site, pause, start_watch, stop, with_cluster, without_times,
}

with Machines = Site()

type HoldUp = suspended | slow_disk | machine_asleep
type Second = Int where 0 <= it < 480  // A case with a reboot takes about this long.

fn hold_up(watch: HostProcess, how: HoldUp, time: Duration) {
  match how {
    :suspended => {
      watch.signal(:stop)
      pause(time)
      watch.signal(:cont)
    }
    :slow_disk => {
      scenarios.set_disk_fault(:slow(time), optional: true)
      pause(time)
      scenarios.set_disk_fault(:ok)
    }
    :machine_asleep => scenarios.move_clock(time)
  }
}

type Listed = up | unavailable | never_listed | dropped_later
type LastJob = completed | canceled | failed | failed_before_window

// Returns the node that each warning names.
fn warned_of(watch: HostProcess) -> List<Text> {
  watch.stderr().lines().map(line => "{line.words().get(3) else ""}").sorted()
}

test "a listing that an order overtook doesn't get that order made again" with scenarios {
  with_cluster([("n5", :good)], () => {
    _ = start_watch("--interval 1s")
    pause(3m)
    expect Machines.get().cluster.commands
      == ["drain n5", "drain n0", "test n5 n0", "resume n5", "resume n0"]
  })
}

test "a watch that was suspended starts no test on nodes that have been given jobs since"
    with scenarios {
  with_cluster([("n5", :good)], () => {
    watch = start_watch()
    expect scenarios.becomes_true(5m, () => Machines.get().cluster.drained() == ["n0", "n5"])

    // The listing that shows both as drained and empty is on its way.
    pause(25s)
    watch.signal(:stop)
    pause(1m)
    change_site(
      site => for node in ["n0", "n5"] {
        site.cluster.machines[node] = Machine { state: "up", jobs: 1 }
      }
    )

    pause(5m)
    watch.signal(:cont)
    pause(2m)
    expect Machines.get().cluster.commands == ["drain n5", "drain n0"]
    expect watch.stdout().ends_with("n5: returned to service by someone else\n")
  })
}

// The cluster program checks the age of the listing at every order.
test "however a watch is held up, no order rests on an old listing and the case carries on" (
  how: HoldUp,
  second: Second,
) with scenarios {
  set_time_limit(120s)
  with_cluster([("n5", :needs_reboot)], () => {
    watch = start_watch()
    pause(1s * second + 500ms)
    hold_up(watch, how, 6m)
    expect scenarios.becomes_true(20m, () => watch.stdout().contains("it passed a test"))
    pause(2m)
    expect Machines.get().cluster.drained() == []
  })
}

test "jobs that are listed up to an hour late still count" with scenarios {
  with_cluster([], () => {
    _ = start_watch()
    pause(2m)

    // It takes more than usual, since three jobs have completed there since.
    change_site(site => for _ in 0..2 { site.cluster.accuse("n5", Clock.now() - 59m) })
    pause(2m)
    expect Machines.get().cluster.commands.first() == "drain n5"
  })
}

test "jobs that ended while they couldn't be listed count, however long that lasted"
    with scenarios {
  with_cluster([], () => {
    _ = start_watch("--interval 5m")
    pause(1m)
    change_site(site => {
      site.overrides["jobs"] = (1s, 2)
      site.cluster.accuse("n5", Clock.now())
    })

    pause(2h)
    expect Machines.get().cluster.commands == []
    change_site(site => site.overrides.clear())
    pause(15m)
    expect Machines.get().cluster.commands.first() == "drain n5"
  })
}

test "a node is a suspect once it has just the threshold's points" with scenarios {
  (threshold, drained) = each((160, "n5"), (161, ""))
  with_cluster([("n5", :good)], () => {
    change_site(site => site.cluster.machines["n5"].jobs = 1)
    _ = start_watch("--threshold {threshold}")
    pause(2m)
    expect Machines.get().cluster.drained().join("") == drained
  })
}

test "a failure stops counting once it has left the window" with scenarios {
  (wait, commands) = each((5m, "drain n5"), (15m, ""))
  with_cluster([], () => {
    _ = start_watch("--window 10m")
    for _ in 0..2 {
      // Two of these are just enough to make a suspect.
      change_site(
        site => for _ in 0..4 {
          site.cluster.end_job("user{site.cluster.job_count}", "failed", "n5", Clock.now())
        }
      )

      pause(wait)
    }

    expect Machines.get().cluster.commands.first_items(1).join("") == commands
  })
}

test "a host that failed jobs name, and that's never listed, gets one warning" with scenarios {
  with_cluster([], () => {
    change_site(site => site.cluster.accuse("login1,n5", Clock.now()))
    watch = start_watch()
    pause(5m)
    expect watch.stdout() == ""
      and without_times(watch.stderr())
        == "warning: nodes: login1 isn't listed, so its failed jobs accuse no other node\n"
  })
}

test "each watch warns once of just the unlisted nodes that have failed jobs in the window" (
  hosts: [(Listed, LastJob); 6],
) with scenarios {
  with_cluster([], () => {
    var at_first = List<Text>(), in_all = List<Text>()
    for at, (listed, job) in hosts {
      change_site(site => {
        state = if listed is :unavailable { "unavailable" } else { "up" }
        if listed is not :never_listed { site.cluster.machines["h{at}"] = Machine { state } }

        // This one is within the window as the jobs are asked for, and has left it by the round.
        if job is :failed_before_window {
          site.cluster.end_job("bob", "failed", "h{at}", Clock.now() - 72h + 2s)
        } else {
          site.cluster.end_job("bob", job.name, "h{at}", Clock.now())
        }
      })

      if job is :failed and listed is :never_listed { at_first.push("h{at}") }
      if job is :failed and listed is :never_listed | :dropped_later { in_all.push("h{at}") }
    }

    first = start_watch()
    pause(70s)
    expect warned_of(first) == at_first

    // Some are dropped, listed again, and dropped for good.
    machines = Machines.get().cluster.machines
    for are_dropped in [true, false, true] {
      change_site(site => {
        site.cluster.machines = machines
        for at, (listed, _) in hosts {
          if are_dropped and listed is :dropped_later {
            _ = site.cluster.machines.swap_remove("h{at}")
          }
        }
      })

      pause(30s)
      expect warned_of(first) == in_all
    }

    stop(first)
    second = start_watch()
    pause(70s)
    expect warned_of(second) == in_all
  })
}

test "a listing that's refused gets no node a warning" with scenarios {
  with_cluster([], () => {
    change_site(site => {
      site.cluster.accuse("login1,n5", Clock.now())
      site.cluster.machines["n0"].state = "asleep"
    })

    watch = start_watch()
    pause(2m)
    expect watch.stderr().contains("line 1 isn't") and not watch.stderr().contains("login1")
  })
}
