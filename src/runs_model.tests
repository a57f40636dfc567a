// A slow, plain reading of README.md's rule for widespread runs, with no code from the program.
pub data ListedJob { line: Int, id: Text, user: Text, ended: Int, outcome: Text, nodes: List<Text> }

pub fn read_listing(listing: Str) -> List<ListedJob> {
  var jobs = List<ListedJob>()
  for line, text in listing.lines() {
    [id, user, seconds, outcome, names] = text.words().list() else panic("a job has five words")
    ended = seconds.to_int() else panic("a time is a number")
    nodes = names.split(',').map(name => "{name}")
    jobs.push(ListedJob { line, id, user, ended, outcome, nodes })
  }

  jobs
}

// Returns the failed jobs that may count against their nodes, oldest first.
pub fn accusing_jobs(jobs: [ListedJob], is_put_down: fn(ListedJob) -> Bool) -> List<ListedJob> {
  failed = jobs.filter(job => job.outcome == "failed" and not is_put_down(job))

  // A user's failures have no completed job between them if they have equally many before them.
  runs = failed.group_by(job => (copy job.user, completed_before(job, jobs)))
  runs.values()
    .filter(run => not is_widespread(run))
    .join([])
    .sorted_by(job => (job.ended, job.line))
}

fn completed_before(job: ListedJob, jobs: [ListedJob]) -> Int {
  jobs.count(other => {
    other.user == job.user
      and other.outcome == "completed"
      and (other.ended, other.line) < (job.ended, job.line)
  })
}

fn is_widespread(run: [ListedJob]) -> Bool {
  nodes = run.flat_map(job => job.nodes)
  run.size >= 8 and nodes.all(node => 2 * run.count(job => job.nodes.has(node)) < run.size)
}
