// What `rank` makes of the jobs.
import exec { Script }
import server/scenarios { CommandResult, run_command }
import /src/main { Machines, Site, change_site, with_program }

with Machines = Site()

// Each of the jobs is "USER OUTCOME NODES", and they end a second apart.
fn expect_ranking(jobs: Str, expected: Str) {
  with_program(() => {
    change_site(
      site => for index, line in jobs.lines() {
        [user, outcome, nodes] = line.words().list() else panic("a job has three words")
        site.cluster.end_job(user, outcome, nodes, Clock.now() - 5000s + 1s * index)
      }
    )

    expect run_command("rank --cluster site") == CommandResult { stdout: expected }
  })
}

fn completed(user: Str, count: Size) -> Text { "{user} completed n28,n29,n30,n31\n".repeat(count) }

// Each word has the nodes of one job.
fn failed(user: Str, placements: Str) -> Text {
  placements.words().map(nodes => "{user} failed {nodes}\n").join("")
}

const no_suspects = "No node is under suspicion.\n"

test "rank lists the nodes under suspicion" with scenarios {
  with_program(() => {
    now = Clock.now().seconds()
    listing = "1 ann {now} failed n1,n2\n2 bob {now} failed n2\noops\n"
    Exec.register("site", Script { steps: [:stdout(listing)] })
    expect run_command("rank --cluster site") == CommandResult {
      stdout: "NODE  POINTS  FAILURES\nn2        40         2\nn1        20         1\n",
      stderr: "jobs: skipped 1 line, starting with line 3: expected ID USER ENDED OUTCOME NODES\n",
    }

    Exec.register("site", Script { steps: [:stdout(listing)], code: 3 })
    expect run_command("rank --cluster site")
      == CommandResult { exit_code: 1, stderr: "error: jobs: exit code 3\n" }
  })
}

test "rank counts a job once, and none that's canceled, too old, in the future or unreadable"
    with scenarios {
  with_program(() => {
    ended = Clock.now().seconds() - 100
    listing = """
      1 ann {ended} failed a
      1 ann {ended} failed a
      2 bob {ended} failed b,b
      2 cy {ended + 1} failed b
      3 dee {ended} cancelled c
      4 eve {ended + 1000} failed d
      5 fay {ended - 4000} failed e
      6 gus {ended} lost f
      """

    Exec.register("site", Script { steps: [:stdout(listing)] })
    expect run_command("rank --cluster site --window 1h") == CommandResult {
      stdout: "NODE  POINTS  FAILURES\nb         40         2\na         20         1\n",
      stderr: "jobs: skipped 2 lines, starting with line 6: the job ends in the future\n",
    }
  })
}

test "a user with a good record who breaks her code accuses no node" with scenarios {
  blocks = List.filled_by(7, block => {
    List.filled_by(4, at => "n{(4 * block + at).zero_pad(2)}").join(",")
  })

  broken = blocks.map(block => failed("ann", block).repeat(5)).join("")
  expect_ranking(completed("ann", 400) + broken, no_suspects)
}

test "a run is widespread from eight jobs, if no node was in half of them" with scenarios {
  (placements, expected) = each(
    (
      "a a a b b b c",
      """
        NODE  POINTS  FAILURES
        a        117         3
        b        117         3
        c         39         1

        """,
    ),
    ("a a a b b b c c", no_suspects),
    (
      "a a,b a a b b c c",
      """
        NODE  POINTS  FAILURES
        a        156         4
        b        117         3
        c         78         2

        """,
    ),
  )

  expect_ranking(completed("ann", 400) + failed("ann", placements), expected)
}

test "only a job that its own user completes ends a run" with scenarios {
  (between, expected) = each(
    (
      "ann completed z\n",
      """
        NODE  POINTS  FAILURES
        a        117         3
        b        117         3
        c         78         2

        """,
    ),
    ("ann canceled z\nbob completed z\n", no_suspects),
  )

  jobs = completed("ann", 400) + failed("ann", "a a a b") + between + failed("ann", "b b c c")
  expect_ranking(jobs, expected)
}

test "another user's failures accuse a node during a widespread run" with scenarios {
  mixed = ["b f,b a", "c f,c a", "d f,d g", "e f,e g"].map(placements => {
    failed("bob", "a") + failed("ann", placements)
  })

  expect_ranking(completed("ann", 400) + completed("bob", 400) + mixed.join(""), """
    NODE  POINTS  FAILURES
    a        156         4

    """)
}

test "a widespread run that has ended counts only in its user's record" with scenarios {
  earlier = completed("ann", 35) + failed("ann", "a a a b b b c c") + "ann completed z\n"
  expect_ranking(earlier + failed("ann", "a d"), """
    NODE  POINTS  FAILURES
    a         24         1
    d         20         1

    """)
}

test "a node that ruins every two-node job is a suspect, though single-node jobs complete there"
    with scenarios {
  users = ["ann", "bob", "cy", "dee"]
  records = users.map(user => "{user} completed p1,p2\n".repeat(80))
  ruined = users.map(user => {
    failed(user, "a,p1") + "eve completed a\n".repeat(2) + "{user} completed p1,p2\n".repeat(2)
  })

  expect_ranking(records.join("") + ruined.join(""), """
    NODE  POINTS  FAILURES
    a        156         4

    """)
}

// Only the second score has b and d, and there bob has no record. The first is the higher for c.
// Dee's run is widespread only with her single-node jobs.
test "a node has the higher of its two scores, and runs go by all jobs" with scenarios {
  jobs = completed("ann", 80)
    + "bob completed p1\n".repeat(80)
    + completed("cy", 80)
    + completed("dee", 80)
    + failed("bob", "b,p1")
    + "eve completed b\n".repeat(2)
    + failed("ann", "c,p1")
    + failed("cy", "c d,p1")
    + "eve completed d,p1\neve completed d\n"
    + failed("dee", "e,f e,f e,f g g h h i")
    + "eve completed p1,p2\n".repeat(8)

  expect_ranking(jobs, """
    NODE  POINTS  FAILURES
    c         78         2
    b         20         1
    d         19         1

    """)
}
