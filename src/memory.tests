import ./needs

// Statement 0 stores under "a", 1 under "b", 2 under any key, 3 reads, and 4 stores under "a".
fn needed_to_read(key: Text?) -> List<Fact> {
  var memory = Memory.new(5)
  totals = memory.make(:mapping, :anywhere)
  keys: List<Text?> = ["a", "b", none, key, "a"]
  for step, each in keys {
    memory.ledger.current = step
    if step == 3 { _ = memory.load(totals, each) } else { memory.store(totals, each, scalar()) }
  }

  needs.needed(3, memory.ledger.all_rules()).filter(fact => fact < 5).keys().sorted()
}

test "a read relies on the earlier writes that could have used its key" {
  expect needed_to_read("a") == [0, 2, 3]
  expect needed_to_read("c") == [2, 3]
  expect needed_to_read(none) == [0, 1, 2, 3]
}

test "tracing the same statement again teaches nothing" {
  var memory = Memory.new(1), versions = List<Int>()
  memory.ledger.current = 0
  for _ in 0..3 {
    rows = memory.make(:sequence, :expression(0, 0))
    _ = memory.load(rows, none)
    memory.store(rows, none, only(rows))
    versions.push(memory.version())
  }

  expect versions[1] == versions[2]
}
