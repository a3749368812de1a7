fn numbered(number: Int) -> Frozen<Revision<Text>>? {
  Frozen.of(Revision { number, content: "", required: [], optional: [] })
}

test "an item stays as it is until an edition replaces it or withdraws it" {
  var history = History<Text>.new()
  history.add_edition(Map.of_pairs([("a", numbered(1))]))
  history.add_edition(Map.of_pairs([("b", numbered(2))]))
  history.add_edition(Map.of_pairs([("a", numbered(3)), ("b", none)]))
  history.add_edition(Map.of_pairs([("b", numbered(4))]))

  expect history.latest == 4
  expect List.filled_by(5, n => history.at(n, "a")?.number) == [none, 1, 1, 3, 3]
  expect List.filled_by(5, n => history.at(n, "b")?.number) == [none, none, 2, none, 4]
  expect history.live("a")?.number == 3 and history.live("c") is none
  expect history.ids_in(0) == [] and history.ids_in(2) == ["a", "b"] and history.ids_in(3) == ["a"]
}

fn requiring(target: Str) -> Frozen<Revision<Text>>? {
  Frozen.of(Revision { number: 2, content: "", required: [target], optional: [] })
}

fn replays(
  editions: [List<(Text, Frozen<Revision<Text>>?)>],
  restores: List<(Size, Size)> = [],
) -> Bool {
  changes = editions.map(pairs => Map.of_pairs(pairs))
  var index = RevisionIndex<Text>()
  for edition in changes { _ = revision_index.store_changes(edit index, edition) }
  history = History<Text>.replay(changes, Map.of_pairs(restores), index) else return false
  expect history.changes() == without_repeats(changes)
  expect history.restores == Map.of_pairs(restores)
  true
}

// Leaves out each change that does just what its item's last one did.
fn without_repeats(editions: [Changes<Text>]) -> List<Changes<Text>> {
  var last = Map<Text, Int?>()
  editions.map(changes => {
    kept = changes.filter((id, change) => last.get(id) != some(change?.number))
    for id, change in changes { last[id] = change?.number }
    kept
  })
}

test "a replay refuses a reference to an item that isn't published yet" {
  expect replays([[("page", requiring("picture")), ("picture", numbered(1))]])
  expect not replays([[("page", requiring("picture"))], [("picture", numbered(1))]])
}

test "a replay refuses to withdraw an item that's still required" {
  first: List<(Text, Frozen<Revision<Text>>?)> = [
    ("page", requiring("picture")),
    ("picture", numbered(1)),
  ]
  expect not replays([first, [("picture", none)]])
  expect not replays([first, [("picture", none), ("page", requiring("picture"))]])
  expect replays([first, [("picture", none), ("page", none)]])
  expect replays([first, [("page", numbered(3))], [("picture", none)]])
}

test "a replay checks a revision again when it comes back" {
  page = (Text("page"), requiring("picture"))
  picture = (Text("picture"), numbered(1))
  neither: List<(Text, Frozen<Revision<Text>>?)> = [("page", none), ("picture", none)]
  expect replays([[page, picture], neither, [page, picture]])
  expect not replays([[page, picture], neither, [page]])
  expect not replays([[page, picture], [("page", none)], [page, ("picture", none)]])
  expect not replays([[page, picture], [("page", none)], [page], [("picture", none)]])
  expect not replays([[page, picture], neither, [page, picture], [("picture", none)]])
}

test "a replay refuses to withdraw an item that isn't live" {
  expect replays([[("a", numbered(1))], [("a", none)]])
  expect not replays([[("a", numbered(1))], [("b", none)]])
  expect not replays([[("a", numbered(1))], [("a", none)], [("a", none)]])
}

test "a replay refuses to take a live item back to an older revision" {
  expect replays([[("a", numbered(2))], [("a", numbered(each(2, 3)))]])
  expect not replays([[("a", numbered(2))], [("a", numbered(1))]])
}

test "an edition may change nothing, unless it's a restore" {
  expect replays([]) and replays([[]])
  expect replays([[("a", numbered(1))], [], [("a", none)]])
  expect not replays([[]], restores: [(1, 0)])
  expect not replays([[("a", numbered(1))], [], [("a", none)]], restores: [(2, each(0, 1))])
}

test "a restore may only change an item, and only to what an earlier edition had" {
  first = (Text("a"), numbered(1))
  second = (Text("a"), numbered(2))
  expect replays([[first], [second], [first]], restores: [(3, 1)])
  expect replays([[first], [second], [first], [second]], restores: [(3, 1), (4, 2)])
  expect replays([[first], [second], [("a", none)]], restores: [(3, 0)])
  expect not replays([[first], [second], [first]], restores: [(3, each(0, 2, 3, 4))])
  expect not replays([[first], [second], [("a", none)]], restores: [(3, 1)])
  expect not replays([[first], [first]], restores: [(2, 1)])
  expect not replays([[first], [("a", none), ("b", none)]], restores: [(2, 0)])
}

test "a replay refuses a restore that isn't one of the editions" {
  expect not replays([[("a", numbered(1))]], restores: [(each(0, 2), 0)])
}

test "a replay refuses a restore that breaks a reference" {
  page = (Text("page"), requiring("picture"))
  picture = (Text("picture"), numbered(1))
  neither: List<(Text, Frozen<Revision<Text>>?)> = [("page", none), ("picture", none)]
  expect replays([[page, picture], neither, [page, picture]], restores: [(2, 0), (3, 1)])
  expect not replays([[page, picture], neither, [page]], restores: [(3, 1)])
  expect not replays([[page, picture], [("picture", none)]], restores: [(2, 0)])
}
