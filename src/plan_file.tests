import ./fixtures { departure_of, listed_files }

fn sample_plan() -> Plan {
  departure =
    departure_of("a,ann,*,coral,,,\na/b/1.x,ann,*,,,,\na/c/1.x,ann,,,,,\na/private.x,ann,,,,,")
  planner.make_plan(departure, listed_files(departure), 3)
}

test "a plan reads back" { expect decode(encode(sample_plan())) == sample_plan() }

test "a plan whose paths overlap or leave the tree is refused" {
  path = each("a", "a/c", "a/c/1.x", ".", "../a", "/a", "")
  expect decode(encode(sample_plan()).replace(`"a/b"`, "\"{path}\"")) fails BadInput { .. }
}

test "a damaged plan is read or refused" (position: u16, byte: u8) {
  var contents = encode(sample_plan()).into_bytes()
  contents[Int(position) % contents.size] = byte
  _ = decode(contents) catch e { expect e.message.starts_with("the plan is damaged") }
}
