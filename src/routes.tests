import ./samples { Letter }

fn route(version: Int, node: NodeId) -> Route { Route { range: first_id, node, version } }

test "each key follows the newest hint, whatever their order" (news: List<(Letter, Letter?, u8)>) {
  var map = RouteMap.new()
  var hints: List<Hint> = [Hint { span: Span {}, route: route(0, 1) }]
  for index, (start, end, version) in news {
    span = Span { start: start.name, end: end.map(letter => "{letter.name}") }
    hint = Hint { span, route: route(version, index + 2) }
    map.learn(hint)
    hints.push(hint)
  }

  keys = ["", "a", "aa", "b", "c", "cc", "d", "e", "f", "z"]
  for key in keys {
    newest_first = hints.filter(hint => hint.span.has(key)).sorted_by(hint => -hint.route.version)
    found = map.look_up(:at(key))
    expect found.route == newest_first[0].route and found.span.has(key)

    // What it would pass on to others is true of the whole span.
    for other in keys {
      if found.span.has(other) { expect map.look_up(:at(other)) == found }
    }
  }
}

test "the two sides of a boundary have their own routes, until a merge joins them" {
  var map = RouteMap.new()
  map.learn(Hint { span: Span { start: "m" }, route: route(1, 2) })
  expect map.look_up(:below("m")).route.node == 1 and map.look_up(:at("m")).route.node == 2

  merged = Hint { span: Span {}, route: route(2, 3) }
  map.learn(merged)
  expect map.look_up(:below("m")) == merged
}
