// What the scheduler says about every node at one moment.
import ./nodes { Node }

pub type State =
  | up           // It takes new jobs.
  | drained      // It takes no new jobs, because this program said so.
  | unavailable  // It's down, or someone else took it out of service.

pub data Status { state: State, jobs: Size }
pub data Survey { nodes: Map<Node, Status> = Map() }

pub type BadSurvey = empty | bad_line(Int) | conflict(Node)

pub fn BadSurvey.message(self) -> Text {
  match self {
    :empty => "no nodes were listed"
    :bad_line(number) => "line {number} isn't NODE up|drained|unavailable JOBS"
    :conflict(node) => "{node} is listed twice, in different ways"
  }
}

// One bad line spoils the whole listing, since a node that was skipped would seem to be gone.
pub fn parse(listing: Str) -> Survey {
  var nodes = Map<Node, Status>()
  for index, line in listing.lines() {
    if line.is_blank() { continue }
    (node, status) = parse_line(line) else fail BadSurvey.bad_line(index + 1)
    if nodes.get(node) is some(earlier) and earlier != status { fail BadSurvey.conflict(node) }
    nodes[node] = status
  }

  if nodes.is_empty() { fail BadSurvey.empty }
  Survey { nodes }
}

fn parse_line(line: Str) -> (Node, Status)? {
  [name, state, jobs] = line.words().list() else return none
  status = Status { state: try State.from_name(state), jobs: try Size.of(try jobs.to_int()) }
  (try Node.of(name), status)
}

pub fn Survey.state(self, node: Node) -> State {
  claim (@nodes.get(node) is some(status) and result == status.state)
    or (not @nodes.has(node) and result is :unavailable)

  if @nodes.get(node) is some(status) { status.state } else { :unavailable }
}

// Being empty isn't enough, since a node that's up could be given a job at any moment.
pub fn Survey.is_idle(self, node: Node) -> Bool {
  @nodes.get(node) is some(status) and status.state is :drained and status.jobs == 0
}

test "only a node that's drained and empty is idle" {
  seen = parse("a drained 0\nb drained 1\n\nc up 0\nd unavailable 0\na drained 0\n")
  expect seen.is_idle("a") and not seen.is_idle(each("b", "c", "d", "unlisted"))
  expect seen.state("c") == :up and seen.state("unlisted") == :unavailable
}

test "a listing with a mistake is refused" {
  line = each("b up", "b up -1", "b up many", "b asleep 0", "-b up 0")
  expect parse("a up 0\n{line}") fails :bad_line(2)
  expect parse("a drained 1\na drained 0") fails :conflict("a")
  expect parse("\n") fails :empty
}
