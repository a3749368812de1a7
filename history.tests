fn numbered(number: Int) -> Frozen<Revision<Text>>? {
  Frozen.of(Revision { number, content: "", required: [], optional: [] })
}

test "an item stays as it is until an edition replaces it or withdraws it" {
  var history = History<Text>.new()
  history.add_edition(Map.of_pairs([("a", numbered(1))]))
  history.add_edition(Map.of_pairs([("b", numbered(2))]))
  history.add_edition(Map.of_pairs([("a", numbered(3)), ("b", none)]))
  history.add_edition(Map.of_pairs([("b", numbered(4))]))

  expect history.latest == 4
  expect List.filled_by(5, n => history.at(n, "a")?.number) == [none, 1, 1, 3, 3]
  expect List.filled_by(5, n => history.at(n, "b")?.number) == [none, none, 2, none, 4]
  expect history.live("a")?.number == 3 and history.live("c") is none
  expect history.ids_in(0) == [] and history.ids_in(2) == ["a", "b"] and history.ids_in(3) == ["a"]
}
