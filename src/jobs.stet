// The jobs that have ended lately, and the nodes that each one ran on.
import ./nodes { Node }

// How far the scheduler's clock may be ahead of this machine's.
const clock_skew = 1m

pub data Job { id: Text, user: Text, ended: Moment, has_failed: Bool, is_single_node: Bool }

// A job's id may be used again when it's requeued, so the time is a part of its key.
pub type JobKey = (Text, Moment)

pub fn Job.key(self) -> JobKey { (@id, @ended) }

pub table Problem | message: Str {
  fields          | "expected ID USER ENDED OUTCOME NODES"
  time            | "ENDED isn't a time in seconds since 1970"
  future          | "the job ends in the future"
  outcome         | "OUTCOME isn't completed, failed or canceled"
  node            | "NODES isn't a list of names with commas between them"
}

pub data BadLine { number: Int, problem: Problem }

pub type History {
  pub readonly jobs: Map<JobKey, Frozen<Job>> = Map(),
  pub readonly by_node: Map<Node, List<Frozen<Job>>> = Map(),  // Each list is oldest first.
}
  claim every key, job in @jobs { key == job.key() }

pub fn History.new() -> History { History {} }

// Adds the jobs in a listing that aren't known yet, and returns the lines that it had to skip.
pub fn History.add_listing(edit self, listing: [u8], now: Moment) -> List<BadLine> {
  var skipped = List<BadLine>(), number = 0
  for line in listing.split('\n') {
    number += 1
    if line.trim().is_empty() { continue }
    @add_line(line.utf8_lossy(), now) catch problem { skipped.push(BadLine { number, problem }) }
  }

  for _, edit on_node in @by_node { on_node.sort_by(job => job.ended) }
  skipped
}

fn History.add_line(edit self, line: Str, now: Moment) {
  [id, user, seconds, outcome, names] = line.words().list() else fail Problem.fields
  ended =
    Moment.checked_from_seconds(seconds.to_int() else fail Problem.time) else fail Problem.time

  // Once a case had closed on such a job, its node's jobs wouldn't count until that time.
  if ended > now + clock_skew { fail Problem.future }

  has_failed = match outcome {
    "completed" => false
    "failed" => true
    "canceled" | "cancelled" => return  // That says nothing about its nodes.
    else => fail Problem.outcome
  }

  key = (copy id, ended)
  if @jobs.has(key) { return }

  var used = Set<Node>()
  for name in names.split(',') { used.add(Node.of(name) else fail Problem.node) }

  job = Frozen.of(Job { id, user, ended, has_failed, is_single_node: used.size == 1 })
  @jobs[key] = job
  for node in used { @by_node.get_or_insert(node, []).push(job) }
}

pub spec fn has_distinct_keys(jobs: [Frozen<Job>]) -> Bool {
  every a, job in jobs {
    every b in 0..a { jobs[b].key() != job.key() }
  }
}

// Jobs that ended at the same time stay in the order in which they were first listed.
pub fn History.oldest_first(self) -> List<Frozen<Job>> {
  claim is_permutation(result, @jobs.values()) and has_distinct_keys(result)
  claim every at in 1..result.size { result[at - 1].ended <= result[at].ended }

  var jobs = @jobs.values()
  jobs.sort_by(job => job.ended)
  jobs
}

// When the node's latest job ended.
pub fn History.last_job(self, node: Node) -> Moment? { (try @by_node.get(node)).last()?.ended }

pub fn History.forget_before(edit self, cutoff: Moment) {
  @jobs.retain((_, job) => job.ended >= cutoff)
  for _, edit on_node in @by_node {
    on_node.remove_range(0, on_node.partition_point(job => job.ended < cutoff))
  }

  @by_node.retain((_, on_node) => not on_node.is_empty())
}
