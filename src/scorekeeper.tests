// Keeps each node's strikes by README.md's rules, with no code from the program, and fails the test
// at any case that ends against them.
pub data Scorekeeper {
  max_holds: Int,
  life: Duration = 168h,
  given: Map<Text, List<Moment>> = Map(),
  open: Map<Text, Card> = Map(),
  held: Map<Text, Text> = Map(),  // with the name of each one's ending
  resumed: Set<Text> = Set(),     // the held nodes that the watch has begun to put back
}

// What's known of an open case.
pub data Card {
  counts: Bool,
  strikes: Int,
  has_passed: Bool = false,  // its node's latest test, since any reboot
  was_rebooted: Bool = false,
}

pub fn Scorekeeper.strikes(self, node: Text, now: Moment) -> Int {
  @given.get(node)?.count(at => at + @life > now) else 0
}

// `users` has the user of each failure that the case lists.
pub fn Scorekeeper.see_opened(edit self, node: Text, users: [Text], now: Moment) {
  @open[node] = Card { counts: Set.of(users).size >= 2, strikes: @strikes(node, now) }
}

pub fn Scorekeeper.see_command(edit self, words: [Text]) {
  if words[0] == "resume" and @held.has(words[1]) { _ = @resumed.add(words[1]) }
}

pub fn Scorekeeper.see_result(edit self, words: [Text], has_passed: Bool) {
  edit card = @open.get(words[1]) else return
  if words[0] is "test" | "reboot" { card.has_passed = words[0] == "test" and has_passed }
  if words[0] == "reboot" { card.was_rebooted = true }
}

pub fn Scorekeeper.owes_reboot(self, node: Text) -> Bool {
  card = @open.get(node) else return false
  card.counts and card.strikes == 1 and card.has_passed and not card.was_rebooted
}

pub fn Scorekeeper.see_closed(edit self, node: Text, ending: Text, is_held: Bool, now: Moment) {
  if ending is "passed" | "struck_out" {
    card = @open[node]
    expect card.has_passed and not @owes_reboot(node)
    has_room = @held.count((_, why) => why == "struck_out") < @max_holds
    expect (ending == "struck_out") == (card.counts and card.strikes >= 2 and has_room)
    if card.counts and ending == "passed" { @given.get_or_insert(node, []).push(now) }
  }

  _ = @open.swap_remove(node)
  if is_held { @held[node] = ending }
}

pub fn Scorekeeper.see_up(edit self, node: Text) {
  was_resumed = @resumed.swap_remove(node)
  if @held.swap_remove(node) is not none and not was_resumed { _ = @given.swap_remove(node) }
}
