// Tells a user's broken code from bad nodes, by README.md's rule for widespread runs.
part proofs/runs

import ./jobs { History, Job, JobKey, has_distinct_keys }
import ./nodes { Node }

const min_widespread_jobs = 8

pub type JobKeys = Set<JobKey>
type Jobs = List<Frozen<Job>>
type RunNumbers = Map<JobKey, Int>

// `explained` has the failures that are put down to a node.
pub fn is_explained(job: Job, explained: JobKeys) -> Bool {
  job.has_failed and explained.has(job.key())
}

spec fn joins_a_run(job: Job, explained: JobKeys) -> Bool {
  job.has_failed and not explained.has(job.key())
}

spec fn completes_none_between(user: Text, jobs: [Frozen<Job>], from: Int, to: Int) -> Bool {
  every at, job in jobs {
    if from < at < to and job.user == user { job.has_failed }
  }
}

// A run is all of a user's unexplained failures with no completed job of theirs between.
spec fn share_a_run(jobs: [Frozen<Job>], explained: JobKeys, a: Int, b: Int) -> Bool {
  0 <= a < jobs.size
    and 0 <= b < jobs.size
    and joins_a_run(jobs[a], explained)
    and joins_a_run(jobs[b], explained)
    and jobs[a].user == jobs[b].user
    and completes_none_between(jobs[a].user, jobs, min(a, b), max(a, b))
}

// Whether `job` is in the same run as the job at position `at`.
spec fn is_in_run(job: Job, jobs: [Frozen<Job>], explained: JobKeys, at: Int) -> Bool {
  job.has_failed and any other in 0..jobs.size {
    jobs[other].key() == job.key() and share_a_run(jobs, explained, at, other)
  }
}

// The run of the job at `at` has eight jobs or more, and every node was in fewer than half of them.
pub spec fn is_in_widespread_run(
  jobs: [Frozen<Job>],
  by_node: Map<Node, Jobs>,
  explained: JobKeys,
  at: Int,
) -> Bool {
  size = jobs.count(job => is_in_run(job, jobs, explained, at))
  size >= 8 and every _, on_node in by_node {
    2 * on_node.count(job => is_in_run(job, jobs, explained, at)) < size
  }
}

pub fn widespread_failures(history: History, explained: JobKeys) -> JobKeys {
  claim every at, job in history.oldest_first() {
    result.has(job.key())
      == is_in_widespread_run(history.oldest_first(), history.by_node, explained, at)
  }

  jobs = history.oldest_first()
  run_of = number_runs(jobs, explained)
  widespread = jobs_of(widespread_runs(jobs, history.by_node, run_of), run_of)
  prove every at, job in jobs {
    widespread.has(job.key()) == is_in_widespread_run(jobs, history.by_node, explained, at)
  } by {
    numbers_decide(jobs, history.by_node, explained, run_of, at)
  }

  widespread
}

// Gives each failure the number of its run, which is the position of that run's first job.
fn number_runs(jobs: [Frozen<Job>], explained: JobKeys) -> RunNumbers {
  proved require has_distinct_keys(jobs)
  claim numbers_runs(result, jobs, explained)

  var run_of = RunNumbers(), unfinished = Map<Text, Int>()
  for at, job in jobs {
    invariant is_numbered_before(at, run_of, jobs, explained)
    invariant is_unfinished_at(at, unfinished, jobs, explained)

    if not job.has_failed {
      _ = unfinished.swap_remove(job.user)
    } else if not is_explained(job, explained) {
      run_of[job.key()] = unfinished.get_or_insert(job.user, at)
    }
  }

  run_of
}

// Returns the long runs that have no node in half or more of their jobs.
fn widespread_runs(jobs: [Frozen<Job>], by_node: Map<Node, Jobs>, run_of: RunNumbers) -> Set<Int> {
  claim every run: Int { result.has(run) == is_widespread(run, jobs, by_node, run_of) }

  var sizes = count_by_run(jobs, run_of)
  sizes.retain((_, size) => size >= min_widespread_jobs)

  // Most runs are short, and counting those on every node would slow down each round.
  long_run_of = numbers_among(sizes, run_of)
  for _, on_node in by_node {
    invariant every run, size in sizes { size == count_in(run, jobs, run_of) }
    invariant every run: Int {
      size = count_in(run, jobs, run_of)
      sizes.has(run)
        == (size >= 8 and every node, done in by_node {
          _rest.has(node) or 2 * count_in(run, done, run_of) < size
        })
    }

    prove every run, _ in sizes {
      count_in(run, on_node, long_run_of) == count_in(run, on_node, run_of)
    } by {
      count_same(
        on_node,
        job => has_number(job, run, long_run_of),
        job => has_number(job, run, run_of),
      )
    }

    drop_narrow_runs(edit sizes, count_by_run(on_node, long_run_of))
  }

  Set.of(sizes.keys())
}

fn numbers_among(sizes: Map<Int, Int>, run_of: RunNumbers) -> RunNumbers {
  claim every key: JobKey {
    result.get(key) == if run_of.get(key) is some(run) and sizes.has(run) { run } else { none }
  }

  var kept = RunNumbers()
  for key, run in run_of {
    if sizes.has(run) { kept[key] = run }
  }

  kept
}

// Drops the runs that had half or more of their jobs on this node.
fn drop_narrow_runs(edit sizes: Map<Int, Int>, on_node: Map<Int, Int>) {
  claim every run: Int {
    sizes.get(run) == size_unless_narrow(run, old sizes, on_node)
  }

  for run, jobs_here in on_node {
    if sizes.get(run) is some(size) and 2 * jobs_here >= size { _ = sizes.swap_remove(run) }
  }
}

fn count_by_run(jobs: [Frozen<Job>], run_of: RunNumbers) -> Map<Int, Int> {
  claim every run: Int { (result.get(run) else 0) == count_in(run, jobs, run_of) }

  var counts = Map<Int, Int>()
  for job in jobs {
    if job.has_failed and run_of.get(job.key()) is some(run) { counts.increment(run) }
  }

  counts
}

fn jobs_of(runs: Set<Int>, run_of: RunNumbers) -> JobKeys {
  claim every key: JobKey {
    result.has(key) == (run_of.get(key) is some(run) and runs.has(run))
  }

  var keys = JobKeys()
  for key, run in run_of {
    invariant every done: JobKey {
      keys.has(done) == (not _rest.has(done) and run_of.get(done) is some(its) and runs.has(its))
    }

    if runs.has(run) { keys.add(key) }
  }

  keys
}
