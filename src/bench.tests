import ./cases { Case }
import ./survey

fn bench_with(seats: [(Node, Seat)], listing: Str, running: [Order] = []) -> Bench {
  var bench = Bench.restore(3, Map.of_pairs(copy seats), Map()) else panic("too many seats")
  bench.observe(survey.parse(listing), copy running)
  bench
}

test "nodes are withdrawn up to the cap, counting those that are on their way back" {
  var bench = bench_with([("a", :returning)], "a drained 0\nb up 1\nc up 0\nd up 0")
  expect bench.withdraw("b") and bench.withdraw("c") and not bench.withdraw("d")
  bench.order_moves(["b", "c"])
  expect bench.orders == [:resume("a"), :drain("b"), :drain("c")]

  bench.observe(survey.parse("a up 0\nb drained 1\nc up 0\nd up 0"), [])
  expect bench.withdraw("d")
  bench.order_moves(["b", "c", "d"])
  expect bench.orders == [:drain("c"), :drain("d")]  // The first drain of c failed.
}

test "a test waits until both nodes are drained and empty" {
  (status, is_ordered) =
    each(("drained 0", true), ("drained 1", false), ("up 0", false), ("unavailable 0", false))

  var bench = bench_with([("a", :out), ("b", :draining)], "a drained 0\nb {status}")
  bench.order_if_ready(each(Order.pair_test("a", "b"), :pair_test("b", "a"), :reboot("b")))
  expect bench.orders.size == if is_ordered { 1 } else { 0 }
}

test "a node does one thing at a time" {
  var bench = bench_with([("a", :out), ("b", :out)], "a drained 0\nb drained 0")
  bench.order_if_ready(:pair_test("a", "b"))
  bench.order_if_ready(:reboot("a"))
  bench.order_moves(["a"])
  expect bench.orders == [:pair_test("a", "b")] and bench.is_busy("a")
}

fn found_down(node: Node) -> Closed {
  Case { node, opened: Moment.epoch(), reason: :not_suspected }.close(:down, Moment.epoch())
}

test "a held node gives up its seat, and gets no order until it's back in service" {
  var bench = bench_with([("a", :returning)], "a drained 0")
  bench.hold(found_down("a"))
  bench.order_moves([])
  expect bench.seats.is_empty() and bench.orders == [] and bench.end_hold_if_up("a") is none

  bench.observe(survey.parse("a up 0"), [])
  expect not bench.withdraw("a")
  expect bench.end_hold_if_up("a") == found_down("a") and bench.withdraw("a")
}

fn bench_holding(closed: Closed, listing: Str) -> Bench {
  held = Map.of_pairs([(closed.case.node, closed)])
  var bench = Bench.restore(3, Map(), held) else panic("the hold is sound")
  bench.observe(survey.parse(listing), [])
  bench
}

test "a node that's being put back stays held until it's up and its resume has ended" {
  var bench = bench_holding(found_down("a"), "a drained 0")
  expect bench.order_recovery("a") and bench.orders == [:resume("a")] and bench.seats.is_empty()

  bench.observe(survey.parse(each("a drained 0", "a up 0")), [:resume("a")])
  expect not bench.order_recovery("a") and bench.orders == [] and bench.end_hold_if_up("a") is none

  bench.observe(survey.parse("a drained 0"), [])
  expect not bench.order_recovery("a") and bench.orders == [:resume("a")]  // The first one failed.

  bench.observe(survey.parse("a up 0"), [])
  expect bench.end_hold_if_up("a")?.recovery is some(:resume_ordered)
}

test "a held node isn't put back unless it's drained, and held for an outage" {
  unrecorded = found_down("a").case.close(:unrecorded, Moment.epoch())
  (closed, listing) = each(
    (found_down("a"), "a unavailable 0"),
    (found_down("a"), "b drained 0"),
    (found_down("a"), "a up 0"),
    (unrecorded, "a drained 0"),
  )

  var bench = bench_holding(closed, listing)
  expect not bench.order_recovery("a") and bench.orders == [] and bench.held["a"] == closed
}

test "a survey isn't believed about a node whose order was still running" {
  expect bench_with([("a", :returning)], "a up 0", [:drain("a")]).seats.has("a")
  expect not bench_with([("a", :out)], "a drained 0", [:reboot("a")]).is_ready("a")
}

test "a node that someone else took out is left alone" {
  var bench = bench_with([("a", :returning)], "a unavailable 0\nb unavailable 0")
  expect not bench.withdraw("b")
  bench.order_moves([])
  expect bench.orders == []
}

test "saved seats have to fit under the cap" {
  expect Bench.restore(1, Map.of_pairs([("a", Seat.out), ("b", Seat.out)]), Map()) is none
}

test "a saved hold has to be of its own node, which has no seat" {
  (node, closed, is_sound) = each(
    (Node("b"), found_down("b"), true),
    (Node("b"), found_down("c"), false),
    (Node("a"), found_down("a"), false),
  )

  bench = Bench.restore(3, Map.of_pairs([("a", Seat.out)]), Map.of_pairs([(node, closed)]))
  expect (bench is not none) == is_sound
}
