// The strikes that nodes have. Each is kept in the closed case that gave it, so the two are saved
// together, and a crash can't lose one or give it twice.
import ./cases { Closed }
import ./nodes { Node }

pub spec fn strikes_of(node: Node, past: [Closed], life: Duration, now: Moment) -> Int {
  past.count(closed => {
    closed.case.node == node and closed.strike is some(:standing) and now - closed.at < life
  })
}

// Returns how many strikes each node has, leaving out the nodes that have none.
pub fn count(past: [Closed], life: Duration, now: Moment) -> Map<Node, Int> {
  claim every node: Node {
    (result.get(node) else 0) == strikes_of(node, past, life, now)
  }

  claim every _, strikes in result { strikes > 0 }

  var counts = Map<Node, Int>()
  for closed in past {
    if closed.strike is some(:standing) and now - closed.at < life {
      counts.increment(closed.case.node)
    }
  }

  counts
}

pub fn wipe(edit past: List<Closed>, node: Node) {
  // The node loses all its strikes, and no other loses any.
  claim past.size == (old past).size
  claim every at, closed in past {
    if closed.case.node == node {
      closed.strike is not some(:standing)
    } else {
      closed == (old past)[at]
    }
  }

  for edit closed in past {
    if closed.case.node == node { closed.wipe_strike() }
  }
}
