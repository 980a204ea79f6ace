const modes: List<Text> = ["r", "br", "r:xz", "r+", "w", "xb", "bw", "w+", "a", "ley", "a.csv"]

test "each part of the answer accepts its own modes" {
  expect modes.filter(mode => is_plain_read(mode)) == ["r"]
  expect modes.filter(mode => leaves_unchanged(mode)) == ["r", "br", "r:xz"]
  expect modes.filter(mode => starts_afresh(mode)) == ["w", "xb"]
}

test "an output header may append, but not read" {
  expect ["w", "xb", "bw", "a"].all(mode => is_for_output(mode))
  expect not ["r", "br", "r+", "w+", "a+"].any(mode => is_for_output(mode))
}

test "a short name may be a mode, but isn't spelled as one" {
  expect modes.filter(text => not may_be_mode(text)) == ["r:xz", "a.csv"]
  expect modes.filter(text => not is_spelled_as_mode(text)) == ["r:xz", "ley", "a.csv"]
}
