// The number of each client's latest write to each key, by which a repeated write is recognized.
//
// Entries outlive their rows, so even an empty range may have very many. They're kept in a treap,
// which is a search tree that hashes keep shallow, and copies of a ledger share its forks. So a
// copy, a write, a split and a join each cost about the logarithm of the number of entries.
import xxh

pub type Ledger { root: Frozen<Fork>? = none }

// Entries are in order of their keys, and then of their clients.
data Fork {
  key: Text,
  client: Text,
  number: Int,
  rank: u64,  // No fork below this one has a higher rank. Only speed depends on that.
  before: Ledger,
  after: Ledger,
}

fn Fork.precedes(self, key: Str, client: Str) -> Bool {
  @key < key or (@key == key and @client < client)
}

fn Fork.is_for(self, key: Str, client: Str) -> Bool { @key == key and @client == client }

pub fn Ledger.new() -> Ledger { Ledger {} }

fn Ledger.of(take fork: Fork) -> Ledger { Ledger { root: Frozen.of(fork) } }

// This copies the root only if another ledger shares it.
fn Ledger.into_root(take self) -> Fork {
  (take @root else panic("the ledger isn't empty")).into_owned()
}

// The number of the client's latest write to the key, if any. Claims describe a ledger by this.
pub spec fn Ledger.entry(self, key: Str, client: Str) -> Int? {
  fork = @root else return none
  if fork.is_for(key, client) { return fork.number }
  if fork.precedes(key, client) {
    fork.after.entry(key, client)
  } else {
    fork.before.entry(key, client)
  }
}

pub fn Ledger.get(self, key: Str, client: Str) -> Int? {
  claim result == @entry(key, client)

  fork = try @root
  if fork.is_for(key, client) { return fork.number }
  if fork.precedes(key, client) {
    fork.after.get(key, client)
  } else {
    fork.before.get(key, client)
  }
}

pub fn Ledger.put(edit self, key: Str, client: Str, number: Int) {
  claim every k: Text, c: Text {
    @entry(k, c) == if k == key and c == client { some(number) } else { (old self).entry(k, c) }
  }

  rank = xxh.xxh64(key, seed: xxh.xxh64(client))
  self = replace(edit self, Ledger {}).with_entry(key, client, number, rank)
}

fn Ledger.with_entry(take self, key: Str, client: Str, number: Int, rank: u64) -> Ledger {
  claim every k: Text, c: Text {
    result.entry(k, c)
      == if k == key and c == client { some(number) } else { (old self).entry(k, c) }
  }

  if not (@root is some(top) and top.rank >= rank) {
    (before, after) = @divide(key, client)
    return Ledger.of(Fork { key, client, number, rank, before, after })
  }

  var fork = @into_root()
  if fork.is_for(key, client) {
    fork.number = number
  } else if fork.precedes(key, client) {
    fork.after = (take fork.after).with_entry(key, client, number, rank)
  } else {
    fork.before = (take fork.before).with_entry(key, client, number, rank)
  }

  Ledger.of(fork)
}

// Returns the entries of the keys before this one, and the rest.
pub fn Ledger.split(take self, key: Str) -> (Ledger, Ledger) {
  claim every k: Text, c: Text {
    result.0.entry(k, c) == if k < key { (old self).entry(k, c) } else { none }
      and result.1.entry(k, c) == if k < key { none } else { (old self).entry(k, c) }
  }

  @divide(key, "")
}

fn Ledger.divide(take self, key: Str, client: Str) -> (Ledger, Ledger) {
  claim every k: Text, c: Text {
    is_before = k < key or (k == key and c < client)
    result.0.entry(k, c) == if is_before { (old self).entry(k, c) } else { none }
      and result.1.entry(k, c) == if is_before { none } else { (old self).entry(k, c) }
  }

  if @root is none { return (Ledger {}, Ledger {}) }
  var fork = @into_root()
  if fork.precedes(key, client) {
    (before, after) = (take fork.after).divide(key, client)
    fork.after = before
    (Ledger.of(fork), after)
  } else {
    (before, after) = (take fork.before).divide(key, client)
    fork.before = after
    (before, Ledger.of(fork))
  }
}

// Undoes a split at the boundary.
pub fn join(take left: Ledger, take right: Ledger, boundary: Str) -> Ledger {
  proved require every k: Text, c: Text {
    if k < boundary { right.entry(k, c) is none } else { left.entry(k, c) is none }
  }

  claim every k: Text, c: Text {
    result.entry(k, c)
      == if k < boundary { (old left).entry(k, c) } else { (old right).entry(k, c) }
  }

  low = left.root else return right
  high = right.root else return left

  // Each root is on its own side of the boundary, so it can go above the other.
  prove left.entry(low.key, low.client) is not none
    and right.entry(high.key, high.client) is not none

  if low.rank >= high.rank {
    var fork = left.into_root()
    fork.after = join(take fork.after, right, boundary)
    Ledger.of(fork)
  } else {
    var fork = right.into_root()
    fork.before = join(left, take fork.before, boundary)
    Ledger.of(fork)
  }
}
