// How much each node is suspected, going by the jobs that ran on it.
//
// A node's points are a running log-likelihood ratio that never drops below zero (a CUSUM). It
// compares "this node ruins three jobs in four" with "its users fail here as often as they do
// elsewhere", and ten points double the odds. Starting again from zero means that a long good
// record can't hide a node that has just gone bad.
//
// Nor does a user's long good record make newly broken code look like bad nodes, since a widespread
// run of failures counts against none of them.
//
// A node may ruin only the jobs that span several, so it's scored a second time by those alone.
import ./jobs { History, Job }
import ./nodes { Node }
import ./runs { JobKeys, is_explained, is_in_widespread_run, widespread_failures }

const ruined_share = 0.75
const success_points = 20  // A bad node spares one job in four, which halves the odds twice.

// Even the best user makes mistakes, so no failure is worth more than 39 points.
const least_failure_rate = 0.05

const successes_for_trust = 3
const max_listed_failures = 20

// What tests have already said about the nodes.
pub data Findings {
  // A node's jobs up to this time no longer count for it or against it.
  judged_until: Map<Node, Moment> = Map(),
  // A node takes the blame for its failed jobs up to this time, so they accuse no other node.
  blamed_until: Map<Node, Moment> = Map(),
}

pub data Failure { job: Text, user: Text, ended: Moment, points: Int }

pub data Suspicion {
  points: Int = 0,
  failure_count: Int = 0,        // the failures since the points were last cleared by a success
  failures: List<Failure> = [],  // the latest of those
}

pub data Standing { node: Node, suspicion: Suspicion, is_trusted: Bool }

// The evidence is of jobs that failed on the node, and are neither put down to a node nor in a
// widespread run.
pub spec fn is_fair(
  node: Node,
  suspicion: Suspicion,
  history: History,
  findings: Findings,
) -> Bool {
  (jobs, explained) = (history.oldest_first(), explained_failures(history, findings))
  is_accounted_for(suspicion)
    and history.by_node.get(node) is some(on_node)
    and every failure in suspicion.failures {
      is_own = any job in on_node { job.has_failed and tells_of(failure, job) }
      is_excused = any at, job in jobs {
        tells_of(failure, job)
          and (explained.has(job.key())
            or is_in_widespread_run(jobs, history.by_node, explained, at))
      }

      is_own and not is_excused
    }
}

pub spec fn lists_only_after(suspicion: Suspicion, judged_until: Moment?) -> Bool {
  every failure in suspicion.failures {
    if judged_until is some(until) { failure.ended > until }
  }
}

spec fn tells_of(failure: Failure, job: Job) -> Bool {
  failure.job == job.id and failure.ended == job.ended
}

// Every point comes from a failure that's listed, unless there are too many to list.
spec fn is_accounted_for(suspicion: Suspicion) -> Bool {
  suspicion.failures.size == min(suspicion.failure_count, max_listed_failures)
    and (suspicion.failure_count > max_listed_failures
      or suspicion.points <= suspicion.failures.sum(failure => failure.points))
}

spec fn may_accuse(job: Job, background: Background) -> Bool {
  job.has_failed
    and not background.explained.has(job.key())
    and not background.widespread.has(job.key())
}

// The suspicion is made of nothing but those of the jobs that may accuse their nodes.
spec fn rests_on(suspicion: Suspicion, jobs: [Frozen<Job>], background: Background) -> Bool {
  is_accounted_for(suspicion)
    and suspicion.failure_count <= jobs.count(job => may_accuse(job, background))
    and every failure in suspicion.failures {
      any job in jobs { tells_of(failure, job) and may_accuse(job, background) }
    }
}

spec fn fails_only_in_widespread_runs(jobs: [Frozen<Job>], background: Background) -> Bool {
  every job in jobs {
    if job.has_failed {
      background.widespread.has(job.key()) and not background.explained.has(job.key())
    }
  }
}

// Returns every node that has run a job, with the most suspected first.
pub fn rank(history: History, findings: Findings) -> List<Standing> {
  claim every standing in result {
    is_fair(standing.node, standing.suspicion, history, findings)
  }

  claim every standing in result {
    lists_only_after(standing.suspicion, findings.judged_until.get(standing.node))
  }

  background = Background.of(history, findings)
  var standings = history.by_node.map((node, on_node) => {
    assess(node, on_node, findings.judged_until.get(node), background)
  })

  standings.sort_by(standing => (-standing.suspicion.points, standing.node[..]))
  standings
}

// What the whole cluster's jobs say, which each node's own are judged against.
data Background { explained: JobKeys, widespread: JobKeys, users: Map<Text, UserRecord> }

fn Background.of(history: History, findings: Findings) -> Background {
  explained = explained_failures(history, findings)
  widespread = widespread_failures(history, explained)
  var users = Map<Text, UserRecord>()
  for _, job in history.jobs { count(edit users, job, explained) }
  Background { explained, widespread, users }
}

fn explained_failures(history: History, findings: Findings) -> JobKeys {
  var explained = JobKeys()
  for node, until in findings.blamed_until {
    on_node = history.by_node.get(node) else continue
    for job in on_node {
      if job.has_failed and job.ended <= until { explained.add(job.key()) }
    }
  }

  explained
}

data Tally { jobs: Int = 0, failures: Int = 0 }

// A user has a tally for each of the two scores.
data UserRecord { all_jobs: Tally = Tally {}, larger_jobs: Tally = Tally {} }

fn Tally.add(edit self, job: Job) {
  @jobs += 1
  if job.has_failed { @failures += 1 }
}

fn Tally.without(self, other: Tally) -> Tally {
  Tally { jobs: @jobs - other.jobs, failures: @failures - other.failures }
}

fn count(edit users: Map<Text, UserRecord>, job: Job, explained: JobKeys) {
  if is_explained(job, explained) { return }
  edit record = users.get_or_insert(job.user, UserRecord {})
  record.all_jobs.add(job)
  if not job.is_single_node { record.larger_jobs.add(job) }
}

// The node gets the higher of its two scores, but its trust goes by the first.
fn assess(
  node: Node,
  on_node: [Frozen<Job>],
  judged_until: Moment?,
  background: Background,
) -> Standing {
  claim result.node == node and rests_on(result.suspicion, on_node, background)
  claim lists_only_after(result.suspicion, judged_until)

  // A node with no other failures is clear, and three successes still make it trusted.
  spec is_clear = judged_until is none and fails_only_in_widespread_runs(on_node, background)
  claim if is_clear {
    result.suspicion.points == 0
      and result.is_trusted == (on_node.count(job => not job.has_failed) >= 3)
  }

  var users_here = Map<Text, UserRecord>()
  for job in on_node { count(edit users_here, job, background.explained) }

  var by_all = Score {}, by_larger = Score {}, successes_in_a_row = 0
  for at, job in on_node {
    invariant rests_on(by_all.suspicion, on_node[..at], background)
    invariant rests_on(by_larger.suspicion, on_node[..at], background)
    invariant lists_only_after(by_all.suspicion, judged_until)
    invariant lists_only_after(by_larger.suspicion, judged_until)
    invariant if is_clear {
      by_all.suspicion.points == 0
        and by_larger.suspicion.points == 0
        and successes_in_a_row == on_node[..at].count(other => not other.has_failed)
    }

    if judged_until is some(until) and job.ended <= until { continue }
    if not job.has_failed {
      successes_in_a_row += 1
      by_all.add_success()
      if not job.is_single_node { by_larger.add_success() }
    } else if is_explained(job, background.explained) {
      successes_in_a_row = 0  // The blame may be misplaced, so this node can't vouch for another.
    } else if not background.widespread.has(job.key()) {
      // A user's failures on this node mustn't excuse it, so the user is judged by the others.
      (everywhere, here) = (background.users[job.user], users_here[job.user])
      points = by_all.add_failure(job, everywhere.all_jobs.without(here.all_jobs))
      if points > 0 { successes_in_a_row = 0 }
      if not job.is_single_node {
        _ = by_larger.add_failure(job, everywhere.larger_jobs.without(here.larger_jobs))
      }
    }
  }

  (first, second) = (by_all.suspicion, by_larger.suspicion)
  Standing {
    node,
    suspicion: if second.points > first.points { second } else { first },
    is_trusted: first.points == 0 and successes_in_a_row >= successes_for_trust,
  }
}

// One running score of one node. `repeats` has each user's failures since it was last cleared.
data Score { suspicion: Suspicion = Suspicion {}, repeats: Map<Text, Int> = Map() }

fn Score.add_success(edit self) {
  @suspicion.points -= success_points
  if @suspicion.points <= 0 {
    @suspicion = Suspicion {}
    @repeats.clear()
  }
}

// Returns the points that the failure was worth. `elsewhere` is its user's record on other nodes.
// Each repeat here counts as one more failure there, since it may be the same broken job again.
fn Score.add_failure(edit self, job: Job, elsewhere: Tally) -> Int {
  repeats = @repeats.get(job.user) else 0
  @repeats.increment(job.user)
  points =
    failure_points(Tally { jobs: elsewhere.jobs + repeats, failures: elsewhere.failures + repeats })

  if points > 0 {
    @suspicion.add(Failure { job: job.id, user: job.user, ended: job.ended, points })
  }

  points
}

// A user with no record is taken to fail one job in five.
fn failure_points(record: Tally) -> Int {
  rate = max(F64(record.failures + 1) / F64(record.jobs + 5), least_failure_rate)
  odds = (rate + (1.0 - rate) * ruined_share) / rate
  (10.0 * odds.log2()).floor().to_int() else panic("the odds are from 1 to 16")
}

fn Suspicion.add(edit self, take failure: Failure) {
  @points += failure.points
  @failure_count += 1
  @failures.push(failure)
  if @failures.size > max_listed_failures { _ = @failures.remove(0) }
}
