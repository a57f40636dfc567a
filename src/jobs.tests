const now = Moment.from_seconds(1000)

fn History.ids_on(self, node: Node) -> Text {
  on_node = @by_node.get(node) else return ""
  on_node.map(job => job.id).join(" ")
}

test "each node has its jobs oldest first, whatever order they came in" {
  var history = History.new()
  expect history.add_listing("b ann 20 failed n1,n2\r\n\nc bob 30 completed n2", now) == []
  expect history.add_listing("a ann 10 completed n2\n", now) == []
  expect history.ids_on("n1") == "b" and history.ids_on("n2") == "a b c"
}

test "a job or a node that's listed twice counts once, but a requeued job counts again" {
  var history = History.new()
  _ = history.add_listing("a ann 10 failed n1,n1\na ann 10 failed n1\na ann 20 failed n1", now)
  expect history.ids_on("n1") == "a a"
}

test "a canceled job is left out" {
  var history = History.new()
  expect history.add_listing("a ann 10 canceled n1\nb ann 10 cancelled -", now) == []
  expect history.jobs.is_empty()
}

test "a bad line is skipped whole, and the others are kept" {
  (line, problem) = each(
    ("a ann 10 failed", Problem.fields),
    ("a ann noon failed n1", Problem.time),
    ("a ann 9223372036854775807 failed n1", Problem.time),
    ("a ann 1061 failed n1", Problem.future),
    ("a ann 10 crashed n1", Problem.outcome),
    ("a ann 10 failed n1,--all", Problem.node),
  )

  var history = History.new()
  expect history.add_listing("{line}\nb bob 1060 failed n1", now)
    == [BadLine { number: 1, problem }]
  expect history.ids_on("n1") == "b"
}

test "old jobs are forgotten" {
  var history = History.new()
  _ = history.add_listing("a ann 10 failed n1,n2\nb ann 20 failed n2", now)
  history.forget_before(Moment.from_seconds(20))
  expect history.jobs.size == 1 and history.by_node.keys() == ["n2"]
  expect history.ids_on("n2") == "b"
}

test "jobs that end together keep the order of their first listing, as others are forgotten" {
  var history = History.new()
  _ = history.add_listing("old ann 10 failed n1\nd ann 30 failed n1\nc ann 30 failed n2", now)
  _ = history.add_listing("b ann 30 failed n1\nc ann 30 failed n2\na ann 20 failed n2", now)
  history.forget_before(Moment.from_seconds(20))
  expect history.oldest_first().map(job => job.id).join(" ") == "a d c b"
}

test "a damaged line is either read or reported" (position: u8, byte: u8) {
  var listing = copy "a ann 10 failed n1,n2".bytes, history = History.new()
  listing[Int(position) % listing.size] = byte
  skipped = history.add_listing(listing, now)
  expect history.jobs.size == 1 or not skipped.is_empty()
}
