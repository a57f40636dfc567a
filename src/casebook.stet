// A view of all the cases on record, for the code that reads across them.
import ./cases { Case, Closed }
import ./nodes { Node }

pub data Casebook { past: [Closed], held: read Map<Node, Closed>, open: [Case] }

pub fn Casebook.each_closed(self, visit: fn(Closed)) {
  for closed in @past { visit(closed) }
  for _, closed in @held { visit(closed) }
}

pub fn Casebook.each_case(self, visit: fn(Case)) {
  @each_closed(closed => visit(closed.case))
  for case in @open { visit(case) }
}
