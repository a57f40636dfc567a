// These tests run the real main on a simulated machine.
import exec { Script }
import server/scenarios { CommandResult, run_command }

test "rank lists the nodes under suspicion" with scenarios {
  scenarios.run(main, autostart: false, () => {
    now = Clock.now().seconds()
    listing = "1 ann {now} failed n1,n2\n2 bob {now} failed n2\noops\n"
    Exec.register("site", Script { steps: [:stdout(listing)] })
    expect run_command("rank --cluster site") == CommandResult {
      stdout: "NODE  POINTS  FAILURES\nn2        40         2\nn1        20         1\n",
      stderr: "suspects: jobs: skipped line 3: expected ID USER ENDED OUTCOME NODES\n",
    }
  })
}
