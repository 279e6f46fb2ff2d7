// Writes the random scripts, called storms, that storms.tests runs and judges.
import random
import ../script

pub const storm_keys: List<Text> = [
  "a", "aa", "ab", "b", "c", "d", "e", "f", "g", "h", "i", "z", "é",
]

// Writes a script in which three clients scan and write the same few keys, amid every kind of
// fault.
pub fn stormy_script(seed: u64) -> Text {
  var dice = random.new(seed)
  nodes = dice.between(1, 5)
  split_at = dice.between(1, 40)
  var lines: List<Text> = [
    "nodes {nodes}",
    "split-at {split_at}",
    "merge-below {dice.between(0, split_at + 5)}",
    "page {dice.between(1, 4)}",
  ]

  for key in storm_keys {
    if dice.chance(0.8) { lines.push("row {key} {"v".repeat(dice.between(1, 9))}") }
  }

  for number in 0..dice.below(100) {
    key = pick(edit dice, storm_keys)
    operation = match dice.below(8) {
      0 => "scan"
      1 => "scan from {key} to {pick(edit dice, storm_keys)}"
      2..=4 => "put {key} {number}{"w".repeat(dice.below(9))}"  // No two puts have the same value.
      else => "delete {key}"
    }

    lines.push("at {dice.below(1000)} {pick(edit dice, ["ann", "bob", "cy"])}: {operation}")
  }

  for _ in 0..dice.below(20) {
    lines.push("at {dice.below(1000)} {random_fault(edit dice, nodes)} for {dice.below(400)}")
  }

  lines.push("at 1000000 last: scan")
  lines.join("\n")
}

// Adds joins, drains and crashes of their moves to a storm, and usually balancing.
pub fn pool_script(seed: u64) -> Text {
  storm = stormy_script(seed)
  nodes = script.parse(storm).node_count
  var dice = random.stream(seed, 1)
  var lines: List<Text> = [storm, "at 0 join n1"]
  if dice.chance(0.7) {
    lines.push("balance-within {dice.below(3) * dice.below(10)}")
  }

  for _ in 0..dice.below(10) {
    order = pick(edit dice, ["join", "drain", "drain"])
    lines.push("at {dice.below(1200)} {order} n{dice.between(1, nodes)}")

    // It would leave none in service.
    _ = script.parse(lines.join("\n")) catch _ { _ = lines.pop() }
  }

  for _ in 0..dice.below(8) {
    trap = random_trap(edit dice, ["drain", "balance"])
    lines.push("at {dice.below(600)} {trap} for {dice.below(400)}")
  }

  lines.join("\n")
}

fn random_fault(edit dice: random.Rng, nodes: Int) -> Text {
  match dice.below(8) {
    0 => "crash n{dice.between(1, nodes)}"
    1 => "cut n{dice.between(1, nodes)} n{dice.between(1, nodes)}"
    2 => "lose {dice.below(70)}%"
    3 => "duplicate {dice.below(101)}%"
    4 => "delay {dice.below(300)}"
    else => random_trap(edit dice, ["split", "merge"])
  }
}

fn random_trap(edit dice: random.Rng, purposes: [Text]) -> Text {
  purpose = pick(edit dice, purposes)
  stage = pick(edit dice, ["frozen", "copied", "released", "arrived", "canceled"])
  "on {purpose} {stage} crash {pick(edit dice, ["sender", "receiver", "both"])}"
}

fn pick(edit dice: random.Rng, words: [Text]) -> Text { words[dice.below(words.size)] }
