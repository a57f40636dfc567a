// The text that's shown to the operator.
import unicode
import ./suspicion { Standing }

pub fn ranking(standings: [Standing]) -> Text {
  var rows: List<List<Text>> = [["NODE", "POINTS", "FAILURES"]]
  for Standing { node, suspicion, .. } in standings {
    if suspicion.points == 0 { continue }
    rows.push([node, "{suspicion.points}", "{suspicion.failure_count}"])
  }

  if rows.size == 1 { return "No node is under suspicion.\n" }
  unicode.format_table(rows, [:left, :right, :right])
}
