import cli
import io
import ./cluster { Cluster }
import ./jobs { History }
import ./report
import ./suspicion

// Finds the nodes of a cluster that make jobs fail.
data Options { command: Subcommand }

type Subcommand =
  | rank(Rank)  // list the nodes under suspicion, and change nothing

data Rank {
  cluster: cli.Setting,  // the program that talks to the scheduler
  window: Period = 72h,  // how long a job counts as evidence
}

type Period = Duration where it > 0s, "must be more than 0s"

Options is cli.Cli { command as "COMMAND" }
Rank is cli.Cli { cluster as "--cluster PROGRAM" }

fn rank(options: Rank) {
  listing = Cluster { program: options.cluster }.list_jobs(Clock.now() - options.window)
  now = Clock.now()
  var history = History.new()
  for bad in history.add_listing(listing, now) {
    io.print_error("suspects: jobs: skipped line {bad.number}: {bad.problem.message}")
  }

  history.forget_before(now - options.window)
  io.write_stdout(report.ranking(suspicion.rank(history, suspicion.Findings {})))
}

fn main() -> u8 {
  options = cli.read<Options>("suspects") catch e { return cli.report(e) }
  match options.command {
    :rank(given) => rank(given) catch e { return io.report(1, "suspects: {e}") }
  }

  0
}
