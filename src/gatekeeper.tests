// Times the held nodes by README.md's rules, with no code from the program, and fails the test at
// any round that puts one back when it shouldn't, or leaves one out when it should be put back.
pub data Gatekeeper {
  wait: Duration? = none,
  // The held nodes, and whether each may be put back.
  held: Map<Text, Bool> = Map(),
  // For each node, when every listing was read since the last that didn't show it as drained.
  drained_at: Map<Text, List<Moment>> = Map(),
}

pub fn Gatekeeper.see_held(edit self, node: Text, ending: Text, is_convicted: Bool) {
  @held[node] = ending == "down" and not is_convicted
}

pub fn Gatekeeper.see_in_service(edit self, node: Text) { _ = @held.swap_remove(node) }

pub fn Gatekeeper.see_restart(edit self, wait: Duration?) {
  @wait = wait
  @drained_at.clear()
}

// `drained` is from the round's listing, and `in_use` has the nodes whose commands were running
// then.
pub fn Gatekeeper.see_round(
  edit self,
  drained: [Text],
  in_use: [Text],
  commands: [Text],
  now: Moment,
) {
  @drained_at.retain((node, _) => drained.has(node))
  for node in drained { @drained_at.get_or_insert(node, []).push(now) }
  for node, may_go_back in @held {
    has_waited = @wait is some(wait) and @drained_at.get(node)?.any(at => at + wait <= now) == true
    is_due = may_go_back and has_waited and not in_use.has(node)
    expect commands.filter(command => command.words().has(node)).join(", ")
      == if is_due { "resume {node}" } else { "" }
  }
}
