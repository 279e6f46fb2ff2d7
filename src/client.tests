import ./protocol { Answer }
import ./range { RangeId }
import ./routes { Hint, Route }
import ./samples { rows_of }

// Describes each request as its node and its key.
fn requests(effects: [Effect]) -> List<Text> {
  effects.filter_map(effect => {
    match effect {
      :send(node, request) => "n{node} {request.operation.key()}"
      :broadcast(request) => "all {request.operation.key()}"
      :wake(_, _) | :finish(_) => none
    }
  })
}

fn reply(number: Int, answer: Answer, node: NodeId, version: Int) -> Input {
  route = Route { range: RangeId { creator: 1, serial: version }, node, version }
  :reply(Reply { number, answer, hint: Hint { span: Span {}, route } })
}

test "a refused scan resumes where it was, and ignores a repeated page" {
  var client = Client("ann", 3, 2, seed: 1)
  expect requests(client.handle(0, :begin(:scan(Span { start: "a" })))) == ["n1 a"]

  first_page = reply(1, :page(Page { rows: rows_of("a b"), next: "c" }), node: 1, version: 0)
  expect requests(client.handle(1, first_page)) == ["n1 c"]
  expect client.handle(2, first_page).is_empty()

  refusal = reply(2, :refused, node: 3, version: 2)
  expect requests(client.handle(3, refusal)) == ["n3 c"]
  expect client.handle(4, refusal).is_empty()

  last_page = reply(2, :page(Page { rows: rows_of("c"), next: none }), node: 3, version: 2)
  expect client.handle(5, last_page)
    == [:finish(Outcome { rows: rows_of("a b c"), pages: 2, refusals: 2 })]
  expect client.handle(6, last_page).is_empty()
}

test "when a node is silent, each of the others is asked too" {
  var client = Client("ann", 3, 2, seed: 1)
  _ = client.handle(0, :begin(:write(Write { key: "k", value: none })))
  expect requests(client.handle(50, :timer(Retry { number: 1, since: 0, tries: 1 })))
    == ["n1 k", "n2 k"]
  expect requests(client.handle(100, :timer(Retry { number: 1, since: 0, tries: 2 })))
    == ["n1 k", "n3 k"]
}

test "in a pool, the second retry asks every node" {
  var client = Client("ann", 4, 2, seed: 1, has_pool: true)
  _ = client.handle(0, :begin(:write(Write { key: "k", value: none })))
  expect requests(client.handle(50, :timer(Retry { number: 1, since: 0, tries: 1 })))
    == ["n1 k", "n2 k"]
  expect requests(client.handle(100, :timer(Retry { number: 1, since: 0, tries: 2 })))
    == ["n1 k", "all k"]
}

test "a scan of no keys finishes at once" {
  var client = Client("ann", 3, 2, seed: 1)
  expect client.handle(0, :begin(:scan(Span { start: "m", end: each("a", "m") })))
    == [:finish(Outcome {})]
}
