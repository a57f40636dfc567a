// Stopping or killing a watch, and starting another.
import unix
import server/scenarios { CommandResult }
import /src/main {
  Cut, Exit, Machines, Site, change_site, evidence_listed, pause, run_watch, start_watch,
  status_listed, stop, strikes_listed, with_cluster,
}

with Machines = Site()

// Runs a watch until the cut, and stops it `lag` later. Then starts the next one.
fn stop_after(cut: Cut, lag: Duration, signal: unix.SignalKind) {
  change_site(site => site.cut = cut)
  watch = start_watch()
  expect scenarios.becomes_true(15m, () => Machines.get().cut_at is not none)
  pause((Machines.get().cut_at else panic("it was just seen")) + lag - Clock.now())
  watch.signal(signal)
  expect watch.wait_for_exit(1m) is not none
  _ = start_watch()
}

type Lag = Int where 0 <= it < 500  // in milliseconds

// A test may die by the signal, or catch it and exit as a shell, ssh or anything else does.
test "a stop fails no test, however the test ends and even if it's hit first" with scenarios {
  exit: Exit = each(:signal(:term), :signal(:kill), :code(143), :code(255), :code(1))
  with_cluster([("n5", :broken)], () => {
    change_site(site => site.failed_test = exit)
    watch = start_watch()
    pause(90s)
    began = Machines.get().test_began else panic("the first test is running")
    pause(began + 62s + each(-1ms, 0s, 10ms, 490ms) - Clock.now())
    watch.signal(each(:term, :kill))
    expect watch.wait_for_exit(1m) is not none
    expect not evidence_listed("n5").contains("test of")
  })
}

test "a convicted node isn't put back for a test that exits with 0 on the watch's stop"
    with scenarios {
  with_cluster([("n5", :broken)], () => {
    stop_after(Cut { step: 4, exit: :code(0) }, 50ms, :term)
    pause(10m)
    expect Machines.get().steps()[2..] == ["reboot n5", "test n5 n0", "test n5 n0", "test n0 n1"]
    expect status_listed().ends_with("n5    held for repair: it was convicted by its tests\n")
  })
}

test "a reboot that exits with 1 on the watch's stop is run again" with scenarios {
  with_cluster([("n5", :needs_reboot)], () => {
    stop_after(Cut { step: 3, exit: :code(1) }, 50ms, :term)
    pause(10m)
    expect Machines.get().steps()[2..] == ["reboot n5", "reboot n5", "test n5 n0"]
    expect Machines.get().cluster.drained() == []
  })
}

test "whichever step a stop cuts short, and however it ends, the step is run again and no more" (
  step: u8,
  lag: Lag,
  other_code: u8,
  is_broken: Bool,
  is_killed: Bool,
) with scenarios {
  set_time_limit(120s)
  var steps: List<Text> = ["test n5 n0", "test n0 n1", "reboot n5", "test n5 n0"]
  if is_broken { steps.push("test n0 n1") }
  at = Int(step) % steps.size
  steps.insert(at, copy steps[at])

  exit: Exit = each(:code(0), :code(1), :code(other_code), :signal(:term))
  with_cluster([("n5", if is_broken { :broken } else { :needs_reboot })], () => {
    stop_after(Cut { step: at + 1, exit }, 1ms * lag, if is_killed { :kill } else { :term })
    pause(10m)
    expect Machines.get().steps() == steps
    expect Machines.get().cluster.drained().join("") == if is_broken { "n5" } else { "" }
    expect not evidence_listed("n5").contains("after 20s")
  })
}

test "the next watch carries on from wherever one was stopped" with scenarios {
  with_cluster([("n5", :needs_reboot)], () => {
    first = start_watch()
    pause(41s * each(0..16))
    first.signal(each(:term, :kill))
    expect first.wait_for_exit(1m) is not none

    _ = start_watch()
    pause(15m)
    cluster = Machines.get().cluster
    expect cluster.drained() == [] and cluster.machines["n5"].health == :good
  })
}

test "no crash, power cut or disk fault loses track of a node" with scenarios {
  set_time_limit(120s)
  with_cluster([("n5", :good)], () => {
    simulate(() => {
      watch = start_watch()
      pause(3m)
      watch.signal(:kill)
      _ = watch.wait_for_exit(1m)
    })

    _ = start_watch()
    pause(15m)
    expect Machines.get().cluster.drained() == []
    expect status_listed() == "0 withdrawn for testing, 0 held for repair\n"
    expect strikes_listed() == "NODE  STRIKES\nn5          1\n"
  })
}

test "a second watch refuses to start" with scenarios {
  with_cluster([], () => {
    _ = start_watch()
    pause(1s)
    expect run_watch()
      == CommandResult { exit_code: 1, stderr: "error: another watch is using state\n" }
  })
}

test "a watch that's told to stop while it waits for another exits with 0" with scenarios {
  with_cluster([], () => {
    _ = start_watch()
    pause(1s)
    second = start_watch()
    pause(1s)
    stop(second)
    expect second.stderr() == ""
  })
}

test "a watch that's told to stop at any step exits quietly with 0" with scenarios {
  with_cluster([("n5", :good)], () => {
    // With a slow disk, the signal can come during any call that makes the folder or saves.
    scenarios.set_disk_fault(:slow(1s))
    watch = start_watch()
    pause(1s * each(0..14) + 500ms)
    watch.signal(each(:term, :int, :hup))
    expect watch.wait_for_exit(1m) == 0 and watch.stderr() == ""
  })
}
