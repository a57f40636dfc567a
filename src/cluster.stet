// The commands of the operator's cluster program, which is the only way to reach the scheduler.
import cli
import exec

// The time limit for a command that only talks to the scheduler.
const scheduler_timeout = 5m

pub data Cluster { program: cli.Setting }

// Returns the listing of the jobs that have ended since that time.
pub fn Cluster.list_jobs(self, since: Moment) -> Text {
  command: Command = "{@program.setting()} jobs {max(since.seconds(), 0)}"
  exec.output(command, timeout: scheduler_timeout)
}
