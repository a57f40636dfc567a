// The strikes that nodes have. Each is kept in the closed case that gave it, so the two are saved
// together, and a crash can't lose one or give it twice.
import ./cases { Closed }
import ./nodes { Node }

// Returns how many strikes each node has, leaving out the nodes that have none.
pub fn count(past: [Closed], life: Duration, now: Moment) -> Map<Node, Int> {
  var counts = Map<Node, Int>()
  for closed in past {
    if closed.strike is some(:standing) and now - closed.at < life {
      counts.increment(closed.case.node)
    }
  }

  counts
}

pub fn wipe(edit past: List<Closed>, node: Node) {
  for edit closed in past {
    if closed.case.node == node { closed.wipe_strike() }
  }
}
