// The nodes that are withdrawn for testing or held for repair. Every order to the cluster is made
// here, so the rules below hold whatever the rest of the program asks for.
import ./cases { Closed, is_same_hold, stands_convicted }
import ./nodes { Node }
import ./survey { State, Survey }

// A node has a seat from before it's drained until it has been seen back in service.
pub type Seat = draining | out | returning

pub type Order = drain(Node) | resume(Node) | reboot(Node) | pair_test(Node, Node)

pub fn Order.involves(self, node: Node) -> Bool {
  match self {
    :drain(only) | :resume(only) | :reboot(only) => node == only
    :pair_test(first, second) => node == first or node == second
  }
}

pub type Bench {
  pub readonly cap: Int,
  pub readonly seats: Map<Node, Seat>,
  pub readonly held: Map<Node, Closed>,
  pub readonly survey: Survey = Survey {},
  // The orders that were running when the survey began, so that it may be wrong about their nodes.
  running: List<Order> = [],
  // The orders that have been made since the survey, for the caller to carry out.
  pub readonly orders: List<Order> = [],
}
  // The number of nodes withdrawn for testing never exceeds the cap.
  claim @seats.size <= @cap
  claim every order in @orders { is_safe(order, @seats, @held, @survey) }

  // A held node is listed with the case that says why, and has no seat.
  claim every node, closed in @held {
    closed.case.node == node and closed.ending.is_held and not @seats.has(node)
  }

  // No node is forgotten: it's counted or held until it's back in service.
  claim every method { forgets_no_node(old self, self) }

pub spec fn forgets_no_node(before: Bench, after: Bench) -> Bool {
  (every node, _ in before.seats {
    after.seats.has(node) or after.held.has(node) or is_back_in_service(node, after)
  }) and (every node, _ in before.held { after.held.has(node) or is_up(node, after.survey) })
}

// Both go by the same survey, and each node that was counted or held still is.
pub spec fn keeps_every_node(before: Bench, after: Bench) -> Bool {
  identical(after.survey, before.survey)
    and identical(after.running, before.running)
    and after.cap == before.cap
    and (every node, _ in before.seats { after.seats.has(node) or after.held.has(node) })
    and (every node, _ in before.held { after.held.has(node) })
}

// Nothing has changed but which nodes are held.
pub spec fn has_same_seats(before: Bench, after: Bench) -> Bool {
  identical(after.survey, before.survey)
    and identical(after.running, before.running)
    and after.cap == before.cap
    and identical(after.seats, before.seats)
    and identical(after.orders, before.orders)
}

// The same nodes are counted and held, for the same reasons, though some may be on their way back.
pub spec fn only_recovers(before: Bench, after: Bench) -> Bool {
  keeps_every_node(before, after)
    and identical(after.seats, before.seats)
    and every node, closed in after.held {
      before.held.get(node) is some(earlier) and is_same_hold(earlier, closed)
    }
}

// Each node that the survey shows as drained by this program is counted or held.
pub spec fn accounts_for_drained(bench: Bench) -> Bool {
  every node, status in bench.survey.nodes {
    if status.state is :drained { bench.seats.has(node) or bench.held.has(node) }
  }
}

// It's up, with no order under way that could drain it.
pub spec fn is_back_in_service(node: Node, bench: Bench) -> Bool {
  is_up(node, bench.survey) and not bench.running.has(:drain(node))
}

pub spec fn is_up(node: Node, seen: Survey) -> Bool {
  seen.nodes.get(node) is some(status) and status.state is :up
}

// It's held only for an outage, and its case notes that the watch has begun to put it back.
spec fn is_recovering(node: Node, held: Map<Node, Closed>) -> Bool {
  held.get(node) is some(closed)
    and closed.ending is :down
    and not stands_convicted(closed.case)
    and closed.recovery is some(:resume_ordered)
}

spec fn is_safe(
  order: Order,
  seats: Map<Node, Seat>,
  held: Map<Node, Closed>,
  seen: Survey,
) -> Bool {
  match order {
    // Nothing is drained without being counted, and what someone else took out is left alone.
    :drain(node) => seats.has(node) and seen.nodes.get(node) is some(it) and it.state is :up
    :resume(node) => (seats.has(node) or is_recovering(node, held))
      and seen.nodes.get(node) is some(it)
      and it.state is :drained
    // A test or a reboot never starts on a node that still has a job, or that could be given one.
    :reboot(node) => seats.has(node) and is_drained_and_empty(node, seen)
    :pair_test(first, second) => first != second
      and seats.has(first)
      and is_drained_and_empty(first, seen)
      and seats.has(second)
      and is_drained_and_empty(second, seen)
  }
}

spec fn is_drained_and_empty(node: Node, seen: Survey) -> Bool {
  seen.nodes.get(node) is some(status) and status.jobs == 0 and status.state is :drained
}

// Returns none if the seats don't fit under the cap, or no bench could have had those held nodes.
pub fn Bench.restore(
  cap: Int,
  take seats: Map<Node, Seat>,
  take held: Map<Node, Closed>,
) -> Bench? {
  claim if result is some(bench) {
    bench.cap == cap and identical(bench.seats, old seats) and identical(bench.held, old held)
  }

  is_sound = held.all((node, closed) => {
    closed.case.node == node and closed.ending.is_held and not seats.has(node)
  })

  if is_sound and seats.size <= cap { Bench { cap, seats, held } } else { none }
}

// Begins a round, and frees the seats of the nodes that are back in service. That includes any that
// the operator has put back.
pub fn Bench.observe(edit self, take seen: Survey, take running: List<Order>) {
  claim identical(@survey, old seen) and @orders.is_empty() and @cap == old @cap

  // A node stops counting only once it's in service, with no order under way that could drain it.
  claim every node, _ in old @seats {
    @seats.has(node)
      or (@survey.state(node) is :up and not @running.any(order => order.involves(node)))
  }

  var seats = Map<Node, Seat>()
  for node, seat in @seats {
    is_stale = running.any(order => order.involves(node))
    next = if is_stale { seat } else { next_seat(seat, seen.state(node)) else continue }
    seats[node] = next
  }

  self = Bench { cap: @cap, seats, held: @held, survey: seen, running }
}

table next_seat(seat: Seat, state: State) -> Seat? {
  :draining          | :drained => :out
  :out or :returning | :up      => none
  _                  | _        => seat
}

pub fn Bench.is_busy(self, node: Node) -> Bool {
  @running.any(order => order.involves(node)) or @orders.any(order => order.involves(node))
}

pub fn Bench.is_in_test(self, node: Node) -> Bool {
  @running.any(order => order is :pair_test(_, _) and order.involves(node))
}

pub fn Bench.is_in_service(self, node: Node) -> Bool {
  @survey.state(node) is :up and not @seats.has(node) and not @held.has(node)
}

// Gives a seat to a node that's in service. Returns false if there's no room, or it isn't.
pub fn Bench.withdraw(edit self, node: Node) -> Bool {
  claim result
    == old (@seats.size < @cap
      and not @seats.has(node)
      and not @held.has(node)
      and is_up(node, @survey))
  claim if result { @seats.get(node) is some(:draining) } else { identical(self, old self) }

  if @seats.size >= @cap or not @is_in_service(node) { return false }
  @seats[node] = :draining
  true
}

pub spec fn fits_survey(closed: Closed, bench: Bench) -> Bool {
  (node, state) = (closed.case.node, bench.survey.state(closed.case.node))
  match closed.ending {
    :down => state is :unavailable
    :unrecorded => state is :drained and not bench.seats.has(node)
    else => true
  }
}

// Stops counting a node that stays out of service for repair.
pub fn Bench.hold(edit self, take closed: Closed) {
  require closed.ending.is_held and not @is_busy(closed.case.node)

  // Nothing limits the holds, so one that doesn't rest on tests has to rest on the survey.
  proved require fits_survey(closed, self)
  claim @held.get((old closed).case.node) == old closed

  node = copy closed.case.node
  _ = @seats.swap_remove(node)
  @held[node] = closed
}

// Stops holding a node if it's back in service with no `resume` under way, and returns its case.
pub fn Bench.end_hold_if_up(edit self, node: Node) -> Closed? {
  if @survey.state(node) is :up and not @is_busy(node) { @held.swap_remove(node) } else { none }
}

// Orders a node that's held for an outage back into service, and returns true the first time. It
// stays held until it's seen there, so it needs no seat.
pub fn Bench.order_recovery(edit self, node: Node) -> Bool {
  claim only_recovers(old self, self)
  claim @orders == old @orders or @orders == old @orders + [:resume(node)]

  if @survey.state(node) is not :drained or @is_busy(node) { return false }
  edit closed = @held.get(node) else return false
  if not closed.may_recover() { return false }

  is_first = closed.recovery is none
  closed.begin_recovery()
  @orders.push(:resume(node))
  is_first
}

pub fn Bench.is_ready(self, node: Node) -> Bool {
  @seats.get(node) is some(:out) and @survey.is_idle(node) and not @is_busy(node)
}

// Adds an order, unless its nodes aren't ready for it yet.
pub fn Bench.order_if_ready(edit self, order: Order) {
  // No node is given two things to do at once.
  claim every node: Node {
    if order.involves(node) and (old self).is_busy(node) { @orders == old @orders }
  }

  is_ready = match order {
    :drain(node) => @is_due(node, :draining, :up)
    :resume(node) => @is_due(node, :returning, :drained)
    :reboot(node) => @is_ready(node)
    :pair_test(first, second) => first != second and @is_ready(first) and @is_ready(second)
  }

  if is_ready { @orders.push(order) }
}

fn Bench.is_due(self, node: Node, seat: Seat, state: State) -> Bool {
  @seats.get(node) == seat and @survey.state(node) == state and not @is_busy(node)
}

// Drains the nodes that are needed, and puts the others back in service. That goes by what has
// taken effect, so an order that failed is made again.
pub fn Bench.order_moves(edit self, needed: [Node]) {
  claim keeps_every_node(old self, self) and identical(@held, old @held)
  claim every order in @orders {
    (old @orders).has(order) or is_fair_move(order, needed, @held)
  }

  for node in @seats.keys() {
    invariant keeps_every_node(old self, self) and identical(@held, old @held)
    invariant every order in @orders {
      (old @orders).has(order) or is_fair_move(order, needed, @held)
    }

    if needed.has(node) {
      @order_if_ready(:drain(node))
    } else {
      @release(node)
      @order_if_ready(:resume(node))
    }
  }
}

pub spec fn is_fair_move(order: Order, needed: [Node], held: Map<Node, Closed>) -> Bool {
  order is :drain(_) or (order is :resume(node) and not needed.has(node) and not held.has(node))
}

fn Bench.release(edit self, node: Node) {
  if @seats.has(node) { @seats[node] = :returning }
}
