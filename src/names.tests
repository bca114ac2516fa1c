fn map_of(names: [Text]) -> Map<Text, Int> { Map.of(names, name => (name, 0)) }

fn with_one_changed(size: Size, at: Size) -> Text {
  "a".repeat(at) + "b" + "a".repeat(size - at - 1)
}

test "a name is found where it was remembered" {
  name = "a".repeat(each(8..=40))
  var shortcuts = Shortcuts.new()
  shortcuts.remember(name, 1)
  expect shortcuts.find(map_of(["deck", name]), name) == 1
  expect shortcuts.find(map_of(["deck"]), name) is none
}

// Every slot of new shortcuts leads to the first name.
test "a name is never taken for one that differs in a letter, or in its size" {
  size = each(1..=40)
  map = map_of(["a".repeat(size)])
  for at in 0..size {
    expect Shortcuts.new().find(map, with_one_changed(size, at)) is none
  }

  expect Shortcuts.new().find(map, "a".repeat(size + each(-1, 1))) is none
}

test "a position too large for a slot isn't remembered" {
  var shortcuts = Shortcuts.new()
  shortcuts.remember("new building", 65_537)
  expect shortcuts.find(map_of(["deck", "new building"]), "new building") is none
}
