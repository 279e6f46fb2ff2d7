import ./samples { Letter }

fn Ledger.depth(self) -> Int {
  fork = @root else return 0
  1 + max(fork.before.depth(), fork.after.depth())
}

fn Ledger.size(self) -> Int {
  fork = @root else return 0
  1 + fork.before.size() + fork.after.size()
}

type Step = put(key: Letter, client: Letter) | split_and_join(Letter)

test "a ledger agrees with a plain map, and has each entry once" (steps: List<Step>) {
  var ledger = Ledger.new(), model = Map<(Letter, Letter), Int>()
  for number, step in steps {
    match step {
      :put(key, client) => {
        ledger.put(key.name, client.name, number)
        model[(key, client)] = number
      }
      :split_and_join(boundary) => {
        (left, right) = ledger.split(boundary.name)
        expect left.size() == model.count(((key, _), _) => key.name < boundary.name)
        ledger = join(left, right, boundary.name)
      }
    }
  }

  expect ledger.size() == model.size
  for key in Letter.all {
    for client in Letter.all {
      expect ledger.get(key.name, client.name) == model.get((key, client))
    }
  }
}

test "a ledger stays shallow, whether its keys or its clients rise" {
  (keys, clients) = each((10_000, 1), (1, 10_000), (10_000, 10_000))
  var ledger = Ledger.new()
  for i in 0..10_000 {
    key = "k{(i % keys).zero_pad(4)}"
    ledger.put(key, "c{(i % clients).zero_pad(4)}", 1)
    (left, right) = ledger.split(key)
    ledger = join(left, right, key)
  }

  expect ledger.size() == 10_000 and ledger.depth() < 50
}
