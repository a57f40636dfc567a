// Putting back the nodes that were held for an outage.
import random
import /src/cases { Case }
import /src/fake_cluster { Health }
import /src/finder { Cap, Move, Policy, Site, drawn_move, policy_with }
import /src/jobs { History }
import /src/survey

fn returning_after(wait: Duration?) -> Policy { Policy { ..policy_with(3), return_after: wait } }

// The power is cut for long enough to get the withdrawn nodes held.
fn Site.cut_power(edit self) {
  for _, edit machine in @cluster.machines { machine.take_out() }
  @run(31)
  for _, edit machine in @cluster.machines { machine.end_outage() }
  @cluster.commands.clear()
}

// n5 has a strike, and the power was cut in its second case, which had n0 for a partner. No listing
// has shown them since the power came back.
fn Site.after_outage(wait: Duration?) -> Site {
  var site = Site()
  site.restart(returning_after(wait))
  site.try_out("n5")
  site.accuse("n5", :good)
  site.run(2)
  site.cut_power()
  expect site.endings() == "n0 down, n5 down, n5 passed" and site.strikes() == "n5 1"
  site
}

// As after the outage, and the resumes of n5 and n0 are running.
fn Site.with_resumes_ordered() -> Site {
  var site = Site.after_outage(10m)
  site.run(10)
  site.start_round()
  expect site.running == [:resume("n5"), :resume("n0")]
  site
}

fn drawn_restart(edit rng: random.Rng) -> Move {
  minutes = rng.below(4)
  :restart(if minutes == 0 { :left_out } else { :minutes(minutes) })
}

// The power is cut at any point of a case, for most of the nodes, and may come and go after that.
// Each restart has its own --return-after, or none.
fn play_outages(cap: Cap, seed: u64) -> Site {
  var site = Site(cap), rng = random.new(seed), moves: List<Move> = [drawn_restart(edit rng)]
  site.cluster.leaves_out_unavailable = rng.below(2) == 0
  for at in 4..8 { moves.append([:accuse(at, :good), :rounds(5)]) }
  for _ in 0..4 {
    for _ in 0..2 {
      health = if rng.below(2) == 0 { Health.good } else { Health.all[rng.below(Health.all.size)] }
      moves.push(:accuse(4 + rng.below(4), health))
    }

    moves.push(:rounds(rng.below(7)))
    if rng.below(2) == 0 { moves.push(:round_left_running(false)) }
    for at in 0..8 {
      if rng.below(6) > 0 { moves.push(:take_out(at)) }
    }

    moves.append([:rounds(1), :pause(:short), :round_left_running(false)])
    moves.append(List.filled_by(8, at => Move.end_outage(at)))
    for _ in 0..16 {
      at = rng.below(8)
      match rng.below(12) {
        0 => moves.push(drawn_restart(edit rng))
        1 | 2 => moves.append([:take_out(at), :round_left_running(false), :end_outage(at)])
        3 => moves.push(:lose(0))
        4 | 5 => moves.push(:round_left_running(rng.below(2) == 0))
        else => moves.push(drawn_move(edit rng))
      }
    }
  }

  site.play_to_the_end(moves)
  site
}

test "a node that's held for an outage is put back after the wait, with the strikes that it had" {
  var site = Site.after_outage(10m)
  site.run(10)
  expect site.commands() == ""
  site.run(1)
  expect site.commands() == "resume n5, resume n0" and site.finder.bench.held.size == 2
  site.run(20)
  expect site.commands() == "resume n5, resume n0" and site.finder.bench.held.is_empty()
  expect site.endings() == "n0 down, n5 down, n5 passed" and site.strikes() == "n5 1"
}

test "a watch without --return-after puts back no held node, and a later one with it does" {
  var site = Site.after_outage(none)
  site.run(1)
  site.wait(24h * 5)
  site.run(1)
  expect site.commands() == ""
  site.restart(returning_after(10m))
  site.run(12)
  expect site.cluster.drained() == [] and site.strikes() == "n5 1"
}

test "a case is kept for 30 days from when the watch put its node back" {
  (time, endings) = each((24h * 29, "n0 down, n5 down"), (24h * 31, ""))
  var site = Site.after_outage(24h * 40)
  site.run(1)
  site.wait(24h * 40)
  site.run(2)
  site.wait(time)
  site.run(1)
  expect site.finder.bench.held.is_empty() and site.endings() == endings
}

test "the wait starts again for a node that's listed as unavailable or left out" {
  var site = Site.after_outage(10m)
  site.cluster.leaves_out_unavailable = each(false, true)
  site.run(10)
  site.cluster.machines["n5"].take_out()
  site.run(1)
  site.cluster.machines["n5"].end_outage()
  site.run(10)
  expect site.commands() == "resume n0"
  site.run(1)
  expect site.commands() == "resume n0, resume n5"
}

test "a restart starts the wait again" {
  var site = Site.after_outage(10m)
  site.run(10)
  site.restart()
  site.run(10)
  expect site.commands() == ""
  site.run(1)
  expect site.commands() == "resume n5, resume n0"
}

test "the resume of a held node is tried again if it fails" {
  var site = Site.with_resumes_ordered()
  site.play(:lose(0))
  site.run(2)
  expect site.commands() == "resume n5, resume n0, resume n5" and site.cluster.drained() == []
  expect site.news.count(news => news == :recovering("n5")) == 1
}

test "a node that's being put back keeps its strikes across a crash and another outage" {
  var site = Site.with_resumes_ordered()
  if each(false, true) { site.finish(0) }
  site.restart()
  if each(false, true) { site.cut_power() }
  expect site.finder.bench.held.has("n5")
  site.run(12)
  expect site.finder.bench.held.is_empty() and site.cluster.drained() == []
  expect site.endings() == "n0 down, n5 down, n5 passed" and site.strikes() == "n5 1"
}

test "a watch without --return-after doesn't finish putting a node back, nor wipe its strikes" {
  var site = Site.with_resumes_ordered()
  has_taken_effect = each(false, true)
  if has_taken_effect { site.finish(0) }
  site.restart(returning_after(none))
  site.run(30)
  expect site.commands() == "resume n5, resume n0" and site.strikes() == "n5 1"
  expect site.finder.bench.held.has("n5") != has_taken_effect
}

test "the operator wipes a node's strikes only by putting it back before the watch has begun to" {
  (rounds, strikes) = each((9, ""), (10, "n5 1"))
  var site = Site.after_outage(10m)
  site.run(rounds)
  site.start_round()
  site.play(:lose(0))
  site.play(:put_back(5))
  site.run(3)
  expect site.finder.bench.held.is_empty() and site.strikes() == strikes
}

test "a node that was convicted before the outage isn't put back, though its partner is" {
  var site = Site()
  site.restart(returning_after(10m))
  site.accuse("n5", :broken)
  last = each("test n0 n1", "reboot n5")
  while not site.commands().contains(last) { site.run(1) }
  site.cut_power()
  site.run(30)
  expect site.finder.bench.held["n5"].ending is :down and site.cluster.drained() == ["n5"]
}

test "a convicted suspect isn't put back just because damaged records also hold it for an outage" {
  var site = Site()
  site.accuse("n5", :broken)
  while not site.commands().contains("reboot") { site.run(1) }

  var records = site.finder.records()
  _ = records.seats.swap_remove("n5")
  records.held["n5"] = Case { ..records.open[0], events: [] }.close(:down, site.now)
  site.restart(returning_after(1m), records)

  // These rounds go around the keepers, who never saw that hold.
  seen = survey.parse(site.cluster.node_lines())
  for minutes in 0..3 {
    site.finder.plan(History(), seen, [], site.now + 1m * minutes)
    expect not site.finder.bench.orders.has(:resume("n5"))
  }
}

test "a check that ends after its suspect was held for an outage convicts nobody" {
  var site = Site()
  site.restart(returning_after(10m))
  site.accuse("n5", :broken)
  site.run(4)
  site.cluster.machines["n5"].take_out()
  for _ in 0..31 { site.start_round() }
  expect site.running == [:pair_test("n0", "n1")] and site.endings() == "n5 down"
  site.cluster.machines["n5"].end_outage()
  site.run(12)
  expect site.cluster.drained() == [] and site.cases().past[0].case.events.size == 1
}

test "nodes that are held for other reasons wait for the operator, even after an outage" {
  var site = Site.with_two_strikes(["n4"], returning_after(10m))
  site.cluster.machines["n7"].state = "drained"
  site.try_out("n4")
  site.try_out("n5", :broken)
  site.try_out("n6", :dies_on_reboot)
  site.cut_power()
  site.run(30)
  expect site.finder.bench.held.values().map(closed => closed.ending)
    == [:unrecorded, :struck_out, :convicted, :reboot_failed]
  expect site.commands() == ""
}

test "a node is put back though the cap is full" {
  var site = Site.after_outage(10m)
  site.wait(1m)
  site.accuse("n6", :broken)
  site.give_jobs(except: ["n0", "n1", "n5", "n6"])
  site.run(12)
  expect site.finder.bench.seats.size == 3 and site.finder.bench.held.is_empty()
}

test "whatever happens, just the nodes that have recovered are put back, and keep their strikes" (
  cap: Cap,
  seed: u64,
) {
  _ = play_outages(cap, seed)
}

test "the stories of outages put back suspects with strikes and partners, and keep convicts out" {
  var seen = Set<Text>()
  for seed in 0..20 {
    site = play_outages(3 + seed % 5, u64(seed))
    site.cases().each_closed(closed => {
      if closed.strike is some(:wiped) { seen.add("wiped") }
      if closed.ending is :down and closed.case.is_convicted() { seen.add("convict") }
      if closed.recovery is some(:put_back(_)) {
        if closed.case.reason is :not_suspected { seen.add("partner") }
        if closed.case.prior_strikes is some(count) and count > 0 { seen.add("struck") }
      }
    })
  }

  expect seen.keys().sorted() == ["convict", "partner", "struck", "wiped"]
}
