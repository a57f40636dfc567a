// The event loop. It follows the jobs, surveys the nodes and runs the orders, all at the same time.
import exec
import io
import tasks
import ./bench { Order }
import ./cases { Run }
import ./cluster { Cluster, Reply, Timeouts, verdict }
import ./finder { Finder, News, Policy, Records, is_saved_in }
import ./jobs { History }
import ./nodes { Node }
import ./report
import ./store
import ./survey { Survey }

// A scheduler may record a job some time after it ends, so each listing overlaps the one before.
const overlap = 1h

// As long as `nodes` may take. A survey gets older than that only if the watch itself is held up.
const max_survey_age = 5m
const too_old = "nodes: the listing is over five minutes old, since the watch was held up"

pub data Settings { folder: Path, policy: Policy, timeouts: Timeouts, interval: Duration }

type Watcher {
  settings: Settings,
  finder: Finder,
  history: History,
  saved: Records? = none,
  jobs_asked_at: Moment = Moment.epoch(),
  jobs_known_until: Moment = Moment.epoch(),
  survey_began: Moment = Moment.epoch(),
  running_at_survey: List<Order> = [],
  warned_unlisted: Set<Node> = Set(),
}

// Runs until the task is canceled. A test that has to be stopped is run again by the next watch.
pub fn run(edit cluster: Cluster, settings: Settings) {
  claim before Watcher.watch(started, _) { started.finder.bench.cap == settings.policy.cap }
  claim before Watcher.watch(started, _) { started.finder.policy == settings.policy }

  // Canceling the task also makes its file calls fail, which isn't worth reporting.
  lock_and_watch(edit cluster, settings) catch e {
    if not tasks.is_canceled() { fail e }
  }
}

// Every command has ended by the time that the lock is released.
fn lock_and_watch(edit cluster: Cluster, settings: Settings) {
  _lock = store.lock(settings.folder)
  records = store.load(settings.folder) else Records {}
  finder = Finder(settings.policy, records, Clock.now())
  var watcher = Watcher { settings, finder, history: History() }

  watcher.watch(edit cluster) catch e {
    cluster.stop_all()
    fail e
  }

  cluster.stop_all()
}

fn Watcher.watch(edit self, edit cluster: Cluster) {
  @save()
  var next_poll = Clock.monotonic()
  while not tasks.is_canceled() {
    if Clock.monotonic() >= next_poll {
      next_poll = Clock.monotonic() + @settings.interval
      @poll(edit cluster)
    }

    tasks.limit_waits(next_poll - Clock.monotonic(), () => cluster.wait())

    // A command that ends during a shutdown may have been hit by the same signal.
    while not tasks.is_canceled() and cluster.next_reply() is some(reply) {
      match reply.call {
        :jobs => @add_jobs(reply)
        :nodes => @run_round(edit cluster, reply)
        :order(order) => @finish_order(order, reply)
      }

      for news in @finder.take_news() { tell(news) }
    }
  }
}

fn Watcher.poll(edit self, edit cluster: Cluster) {
  if not cluster.is_running(:jobs) {
    now = Clock.now()
    @jobs_asked_at = now
    cluster.ask_for_jobs(max(min(@jobs_known_until, now) - overlap, now - @settings.policy.window))
  }

  // Orders start only when a survey ends, so no others can overlap this one.
  if not cluster.is_running(:nodes) {
    @survey_began = Clock.now()
    @running_at_survey = cluster.running_orders()
    cluster.ask_for_nodes()
  }
}

fn Watcher.add_jobs(edit self, reply: Reply) {
  listing = reply.listing else return warn("jobs: {reply.note}")
  if report.skipped_jobs(@history.add_listing(listing, Clock.now())) is some(text) { warn(text) }
  @jobs_known_until = @jobs_asked_at
  @finder.note_jobs(@history)
  @save()
}

fn Watcher.run_round(edit self, edit cluster: Cluster, reply: Reply) {
  // The plan is on disk before any of it is done, so a crash can't lose track of a drained node.
  claim before Cluster.start_orders(_, bench, _) {
    any Watcher.save(watcher) returned _ { identical(watcher.finder.bench, bench) }
  }

  // It's the plan for the listing in this reply, and it's carried out only once.
  claim before Cluster.start_orders(_, bench, _) {
    not Cluster.start_orders called
      and any survey.parse(_) returned seen { identical(bench.survey, seen) }
  }

  // An order that has ended since the survey began may still have made it wrong.
  claim before Finder.plan(_, _, _, running, _) { running == old @running_at_survey }

  // The survey is at most five minutes old when it's believed, and still so after the slow steps.
  claim before Finder.plan(_, _, _, _, now) {
    last Clock.now() returned now and now - old @survey_began <= 5m
  }

  claim before Cluster.start_orders(_, _, _) {
    (last Clock.now() returned now and now - old @survey_began <= 5m)
      and after Watcher.save(_) returned _ { Clock.now called }
  }

  listing = reply.listing else return warn("nodes: {reply.note}")
  seen = survey.parse(listing.utf8_lossy()) catch e { return warn("nodes: {e.message()}") }
  now = Clock.now()
  if now - @survey_began > max_survey_age { return warn(too_old) }

  @history.forget_before(now - @settings.policy.window)
  @finder.plan(@history, seen, @running_at_survey, now)
  @warn_of_unlisted(@finder.bench.survey)
  @save()

  // The disk may have been slow. The next round makes any of these orders that are still due.
  if Clock.now() - @survey_began > max_survey_age { return warn(too_old) }
  cluster.start_orders(@finder.bench, @settings.timeouts)
}

// Such a node may be dead, or it may be a host that every job names, which would hide any bad node.
fn Watcher.warn_of_unlisted(edit self, seen: Survey) {
  for node, on_node in @history.by_node {
    if seen.nodes.has(node) or not on_node.any(job => job.has_failed) { continue }
    if @warned_unlisted.add(node) {
      warn("nodes: {node} isn't listed, so its failed jobs accuse no other node")
    }
  }
}

spec fn is_failure(order: Order, status: exec.ExitStatus) -> Bool {
  has_crashed = status is :killed(_) or (status is :exited(code) and code >= 128)
  status is :exited(1) or status is :timed_out or (order is :pair_test(_, _) and has_crashed)
}

fn Watcher.finish_order(edit self, order: Order, reply: Reply) {
  // Only exit code 0 is a pass, and only 1, running out of time or a test's crash is a failure.
  claim before Finder.record(_, recorded, run) {
    recorded == order
      and (if run.has_passed {
        reply.status is :exited(0)
      } else {
        is_failure(order, reply.status)
      })
  }

  // Each such result of a test or a reboot is recorded once, and then saved.
  claim Finder.record.calls.size <= 1
  claim if order is :pair_test(_, _) | :reboot(_)
      and (reply.status is :exited(0) or is_failure(order, reply.status)) {
    Finder.record called
  }

  claim if succeeds {
    after Finder.record(_, _, _) returned _ { Watcher.save returned _ }
  }

  if order is :drain(_) | :resume(_) and reply.status is :exited(0) { return }

  // The next round orders it again.
  has_passed = verdict(order, reply.status) else {
    if order is :pair_test(first, second) { @finder.note_blocked_test(first, second, Clock.now()) }
    return warn("{report.order(order)}: {reply.note}")
  }

  @finder.record(order, Run { has_passed, ended: Clock.now(), took: reply.took, note: reply.note })
  @save()
}

fn Watcher.save(edit self) {
  claim identical(@finder, old @finder)
  claim if succeeds { @saved is some(records) and is_saved_in(records, @finder) }

  // `saved` changes only to what has just been written.
  claim @saved == old @saved or any store.save(_, records) returned _ { @saved == records }

  records = @finder.records()
  if @saved == records { return }
  store.save(@settings.folder, records)
  @saved = records
}

fn tell(news: News) {
  io.write_stdout(report.news(news, Clock.now()))
  if news is :closed(closed) and closed.was_spared() {
    warn("{closed.case.node} is {report.spared}")
  }
}

fn warn(message: Str) {
  io.print_error("{report.time(Clock.now())} warning: {message}")
}
