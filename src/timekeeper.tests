// Times each case's helpers from the outside, and fails the test at any round that keeps, replaces
// or chooses one against README.md's rules. It's for stories in which no helper goes down or is
// taken back by the operator.
import ./cases { Case }
import ./nodes { Node }
import ./survey { State, Survey }

pub data Round {
  now: Moment,
  seen: Survey,
  in_use: List<Node>,  // the nodes that were being tested or rebooted as it began
  spare: List<Node>,   // the trusted nodes that it left in service
  has_room: Bool,      // under the cap, all through it
}

// There's one for each case.
pub data Timekeeper {
  started: Moment,
  chosen_at: Map<Node, Moment> = Map(),
  replaced: Set<Node> = Set(),
  owed: State? = none,         // how a replaced node was listed, until another has taken its place
  emptied_at: Moment? = none,  // when that place was emptied, while it's still empty
}

pub fn Timekeeper.see(edit self, before: Case, after: Case, round: Round) {
  chosen = after.nodes().filter(node => not before.nodes().has(node))
  choices = round.spare + chosen

  // A witness leaves with its partner, and that isn't a replacement.
  if before.nodes().first_where(node => not after.nodes().has(node)) is some(gone) {
    state = round.seen.state(gone)
    expect @is_late(gone, before, round) and choices.any(node => @may_replace(node, state, round))
    @replaced.add(gone)
    @owed = state
    @emptied_at = round.now
  }

  // After another wait, any trusted node will do.
  if @emptied_at is some(at) and round.now - at >= 10m {
    @owed = none
    if round.has_room and chosen.is_empty() { expect round.spare.is_empty() }
  }

  for node in chosen {
    if @owed.take() is some(state) { expect @may_replace(node, state, round) }
    if @replaced.has(node) { expect choices.all(other => @replaced.has(other)) }
    @chosen_at[node] = round.now
    @emptied_at = none
  }

  // The suspect isn't left waiting, for a slow helper or for none, while another would do.
  if @owed is some(state) and round.has_room {
    expect not round.spare.any(node => @may_replace(node, state, round))
  }

  for helper in after.nodes()[1..] {
    if @is_late(helper, after, round) {
      expect not round.spare.any(node => @may_replace(node, round.seen.state(helper), round))
    }
  }
}

fn Timekeeper.is_late(self, helper: Node, case: Case, round: Round) -> Bool {
  round.now - (@chosen_at.get(helper) else @started) >= 10m
    and case.events.all(event => round.now - event.run().ended >= 10m)
    and not round.seen.is_idle(helper)
    and not case.nodes().any(node => round.in_use.has(node))
}

fn Timekeeper.may_replace(self, node: Node, slow: State, round: Round) -> Bool {
  not @replaced.has(node) and (slow is :up or round.seen.nodes[node].jobs == 0)
}
