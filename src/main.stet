import cli
import error
import io
import sockets
import system
import ./bench
import ./cases
import ./cluster { Cluster, Timeouts }
import ./finder { Policy, Records, Refusal }
import ./jobs { History }
import ./nodes { Node }
import ./report
import ./store
import ./strikes
import ./suspicion
import ./watcher

// The cluster gets no command but the two listings, and the bench's orders at the end of a round.
claim never uses Cluster.start except [
  Cluster.ask_for_jobs,
  Cluster.ask_for_nodes,
  Cluster.start_orders,
]

claim never uses Cluster.start_orders except [watcher.Watcher.run_round]

// A case gets evidence only from the reply to the command that was ordered.
claim never uses finder.Finder.record except [watcher.Watcher.finish_order]
claim before watcher.Watcher.finish_order(_, order, reply) { reply.call == :order(order) }

// Every hold goes through the function that keeps the limit on those for strikes.
claim never uses bench.Bench.hold except [finder.Finder.file]

// Every wipe goes through the function that spares the nodes that the watch has put back.
claim never uses cases.Closed.wipe_strike except [finder.Finder.end_holds]

const week = 168h

// Finds the nodes of a cluster that make jobs fail.
data Options { command: Subcommand }

type Subcommand =
  | watch(Watch)                 // follow the jobs, and withdraw and test the suspects
  | status(Saved)                // list the nodes that are withdrawn or held
  | evidence(node: Node, Saved)  // list the jobs and tests behind the cases against a node
  | strikes(Strikes)             // list the nodes that have strikes
  | rank(Rank)                   // list the nodes that the jobs accuse, and change nothing

data Watch {
  cluster: cli.Setting,          // the program that talks to the scheduler
  state: cli.File,               // the folder to keep the records in
  cap: Cap,                      // the most nodes to withdraw at once, counting partners
  threshold: Points = 150,       // the points that make a node a suspect
  window: Period = 72h,          // how long a job counts as evidence
  interval: Period = 30s,        // how often to ask about jobs and nodes
  test_timeout: Period = 10m,    // a pair test that takes longer has failed
  reboot_timeout: Period = 30m,  // how long a reboot, or any other time down, may last
  patience: Period = 48h,        // how long a case may wait for its next test
  partner_wait: Period = 10m,    // how long a partner may hold up its test before it's replaced
  strike_life: Period = week,    // how long a strike lasts
  repeat_holds: Count?,          // the most nodes to hold for strikes at once (--cap by default)
  return_after: Period?,         // put back a node held as unavailable once it's drained this long
}

data Saved {
  state: cli.File,  // the folder that a watch keeps its records in
}

data Strikes {
  state: cli.File,             // the folder that a watch keeps its records in
  strike_life: Period = week,  // how long a strike lasts
}

data Rank {
  cluster: cli.Setting,  // the program that talks to the scheduler
  window: Period = 72h,  // how long a job counts as evidence
}

type Cap = Int where it >= 3, "must be at least 3, since a conviction takes three nodes"
type Count = Int where it >= 0, "must be 0 or more"
type Points = Int where it > 0, "must be more than 0"
type Period = Duration where it > 0s, "must be more than 0s"

Options is cli.Cli { command as "COMMAND" }
Watch is cli.Cli { cluster as "--cluster PROGRAM", state as "--state FOLDER" }
Saved is cli.Cli { state as "--state FOLDER" }
Strikes is cli.Cli { state as "--state FOLDER" }
Rank is cli.Cli { cluster as "--cluster PROGRAM" }

fn watch(options: Watch) {
  claim before watcher.run(_, given) { given.policy.cap == options.cap }
  claim before watcher.run(_, given) {
    given.policy.repeat_holds == (options.repeat_holds else options.cap)
      and given.policy.strike_life == options.strike_life
      and given.policy.return_after == options.return_after
  }

  settings = watcher.Settings {
    folder: options.state.path(),
    policy: Policy {
      cap: options.cap,
      threshold: options.threshold,
      window: options.window,
      patience: options.patience,
      partner_wait: options.partner_wait,
      max_down: options.reboot_timeout,
      strike_life: options.strike_life,
      repeat_holds: options.repeat_holds else options.cap,
      return_after: options.return_after,
    },
    timeouts: Timeouts { pair_test: options.test_timeout, reboot: options.reboot_timeout },
    interval: options.interval,
  }

  var site = Cluster(options.cluster)
  _ = sockets.until_signal([:int, :term, :hup], cluster.grace * 4, () => {
    watcher.run(edit site, settings) catch Refusal(refusal) {
      fail match refusal {
        :cap_too_low(needed) => {
          error.other("--cap has to be at least {needed} until the open cases have closed")
        }
        :bad_hold => {
          error.other("the records in {settings.folder.display()} are damaged: a hold is wrong")
        }
      }
    }
  })
}

fn records_in(folder: Path) -> Records {
  store.load(folder) else fail error.other("no watch has used {folder.display()}")
}

fn list_strikes(options: Strikes) {
  counts = strikes.count(records_in(options.state.path()).past, options.strike_life, Clock.now())
  io.write_stdout(report.strikes(counts))
}

fn rank(options: Rank) {
  var site = Cluster(options.cluster)
  site.ask_for_jobs(Clock.now() - options.window)
  reply = site.wait_for_reply()
  listing = reply.listing else fail error.other("jobs: {system.unquoted_line(reply.note)}")

  now = Clock.now()
  var history = History.new()
  if report.skipped_jobs(history.add_listing(listing, now)) is some(text) { io.print_error(text) }
  history.forget_before(now - options.window)
  io.write_stdout(report.ranking(suspicion.rank(history, suspicion.Findings {})))
}

fn main() -> u8 {
  options = cli.read<Options>("suspects") catch e { return cli.report(e) }
  match options.command {
    :watch(given) => watch(given)
    :status(saved) => io.write_stdout(report.status(records_in(saved.state.path())))
    :evidence(node, saved) => io.write_stdout(report.evidence(records_in(saved.state.path()), node))
    :strikes(given) => list_strikes(given)
    :rank(given) => rank(given)
  }

  0
}
