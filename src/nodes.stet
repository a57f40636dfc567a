// The machines of the cluster.

// Names become arguments of the cluster program, so they can't look like options or hold anything
// that a shell would read specially.
pub type Node = Text where is_node_name(it), "isn't a node's name"

fn is_node_name(name: Str) -> Bool {
  first = name.get(0) else return false
  (first.is_letter() or first.is_digit())
    and name.bytes.all(byte => byte.is_letter() or byte.is_digit() or byte is '-' | '_' | '.')
}

test "a name is letters and digits, with some punctuation after the first" {
  expect Node.of(each("n1", "7", "x1000c0s0b0n0", "gpu-01.rack_2")) is not none
  expect Node.of(each("", "-n1", ".", "a b", "a;b", "n[1-4]", "né")) is none
}
