// Works out who stands convicted from the commands and their results alone, with no code from the
// program, and fails the test at any command that treats a node otherwise.
pub data Referee {
  // The nodes that have been ordered to drain, and not seen back in service since.
  withdrawn: Set<Text> = Set(),
  // The partner of each node that has just failed a test, until that partner's next one.
  failed_with: Map<Text, Text> = Map(),
  // The nodes that were convicted, and haven't passed a test since.
  convicted: Set<Text> = Set(),
  // The nodes that have been rebooted and haven't passed a test since, and whether they came back.
  rebooted: Map<Text, Bool> = Map(),
}

// A listing shows the node as up, and none of its commands could have changed that.
pub fn Referee.see_in_service(edit self, node: Text) {
  _ = @withdrawn.swap_remove(node)
  @failed_with.retain((suspect, partner) => suspect != node and partner != node)
  @acquit(node)
}

// The node's case is closed, so its partner's check can no longer convict it.
pub fn Referee.see_held(edit self, node: Text) { _ = @failed_with.swap_remove(node) }

fn Referee.acquit(edit self, node: Text) {
  _ = @convicted.swap_remove(node)
  _ = @rebooted.swap_remove(node)
}

// `is_reboot_owed` says whether the command's first node is due a reboot for its strike.
pub fn Referee.see_command(edit self, words: [Text], is_reboot_owed: Bool) {
  expect words[1..].all(node => @rebooted.get(node) != false)
  node = words[1]
  match words[0] {
    "drain" => { _ = @withdrawn.add(node) }
    "reboot" => expect (@convicted.has(node) or is_reboot_owed) and not @rebooted.has(node)
    "resume" => expect not @convicted.has(node)
    else => expect not @convicted.has(words[2])
  }
}

pub fn Referee.see_result(edit self, words: [Text], has_passed: Bool) {
  if words[0] == "reboot" { @rebooted[words[1]] = has_passed }
  ["test", first, second] = words else return

  for suspect, partner in @failed_with {
    if has_passed and partner == first and suspect != second { _ = @convicted.add(suspect) }
  }

  @failed_with.retain((suspect, partner) => suspect != first and partner != first)
  if has_passed { @acquit(first) } else { @failed_with[first] = second }
}
