// Generated stories that mix every kind of move.
import random
import /src/cases { Ending }
import /src/fake_cluster { FakeCluster, Health }
import /src/finder { Cap, Move, Site, drawn_job, drawn_move }
import /src/nodes { Node }

// No node has a record at first, so the drawn jobs decide which are suspected and which are
// trusted. Some go bad only after that.
fn play_drawn_story(cap: Cap, seed: u64, leaves_out_unavailable: Bool = false) -> Site {
  var site = Site(cap), rng = random.new(seed), moves = List<Move>()
  site.cluster = FakeCluster { machines: FakeCluster(8, site.now).machines, leaves_out_unavailable }
  for _ in 0..10 + rng.below(40) { moves.push(drawn_job(edit rng)) }

  // One node may have earned some strikes already.
  repeat_suspect = rng.below(8)
  for _ in 0..rng.below(4) { moves.append([:accuse(repeat_suspect, :good), :rounds(7)]) }

  // This is how it looks when the test itself is broken. A case then needs six partners in turn.
  if rng.below(6) == 0 {
    moves.append(List.filled_by(8, at => Move.set_health(at, :broken)))
    moves.append([:accuse(rng.below(8), :broken), :rounds(7), :rounds(7)])
  }

  for count in 0..3 {
    (at, health) = (rng.below(8), Health.all[rng.below(Health.all.size)])
    moves.push(if rng.below(3) >= count { :accuse(at, health) } else { :set_health(at, health) })
    for _ in 0..rng.below(4) { moves.push(drawn_job(edit rng)) }
    moves.push(:rounds(rng.below(8)))
  }

  for _ in 0..80 { moves.push(drawn_move(edit rng)) }
  site.play_to_the_end(moves)
  site
}

test "whatever happens, the rules hold and every node is accounted for in the end" (
  cap: Cap,
  faults: [Health; 3],
  moves: List<Move>,
) {
  var site = Site(cap)
  site.play_to_the_end(
    List.filled_by(3, at => Move.accuse(at + 3, faults[at])) + [Move.rounds(1)] + moves
  )
}

test "the rules hold on a cluster with any history of jobs" (cap: Cap, seed: u64) {
  _ = play_drawn_story(cap, seed)
}

test "a story is the same whether its unavailable nodes are listed or left out" (
  cap: Cap,
  seed: u64,
) {
  listed = play_drawn_story(cap, seed)
  left_out = play_drawn_story(cap, seed, leaves_out_unavailable: true)
  expect left_out.commands() == listed.commands() and left_out.news == listed.news
}

test "the drawn stories reach every ending, and make a partner of every node" {
  var endings = Set<Text>(), partners = Set<Node>(), has_accused_partner = false
  for seed in 0..60 {
    for news in play_drawn_story(3 + seed % 5, u64(seed)).news {
      match news {
        :closed(closed) => { _ = endings.add(closed.ending.name) }
        :recruited(partner, _) => { _ = partners.add(partner) }
        :opened(case) => if case.reason is :failed_as_partner(_) { has_accused_partner = true }
        else => {}
      }
    }
  }

  expect Ending.all.filter(ending => not endings.has(ending.name)) == [:unrecorded]
  expect partners.size == 8 and has_accused_partner
}
