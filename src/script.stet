// Reads a script: the limits, the rows, what the clients do and the faults. README.md has the
// format.
import ./handoff { Purpose }
import ./limits { Limits }
import ./network { Fault, Millis, Percent, max_millis }
import ./node { Stage }
import ./protocol { Operation }
import ./range { Row, Write }
import ./routes { NodeId }
import ./span { Span }

pub type Victim = sender | receiver | both

// A crash that waits for the next move to reach a stage.
pub data Trap { purpose: Purpose, stage: Stage, victim: Victim, duration: Millis }

pub type Action =
  | operate(client: Text, Operation)
  | crash(NodeId, duration: Millis)
  | disturb(Fault, duration: Millis)
  | set_trap(Trap)

pub data Step { time: Millis, action: Action }

pub data Script {
  limits: Limits,
  node_count: NodeId,
  page_rows: Int,
  rows: List<Row>,  // In the order of their keys.
  steps: List<Step>,
}

pub data ScriptError { message: Text }

const default_node_count = 3
const default_page_rows = 10

// What has been read so far.
data Draft {
  settings: Map<Text, Int> = Map(),
  values: Map<Text, Text> = Map(),
  steps: List<Step> = [],
  highest_node: NodeId = 1,
}

pub fn parse(text: Str) -> Script {
  var draft = Draft {}
  for index, line in text.lines() {
    if line.is_blank() or line.trim_start().starts_with("#") { continue }
    draft.add_line(line.words().list()) catch e {
      fail ScriptError { message: "line {index + 1}: {e.message}" }
    }
  }

  node_count = draft.settings.get("nodes") else default_node_count
  if draft.highest_node > node_count {
    fail ScriptError {
      message: "a fault names n{draft.highest_node}, but the last node is n{node_count}",
    }
  }

  var rows = draft.values.map((key, value) => Row { key, value })
  rows.sort_with((a, b) => a.key < b.key)
  Script {
    limits: Limits {
      split_at: draft.required("split-at"),
      merge_below: draft.required("merge-below"),
    },
    node_count,
    page_rows: draft.settings.get("page") else default_page_rows,
    rows,
    steps: take draft.steps,
  }
}

fn Draft.required(self, name: Str) -> Int {
  @settings.get(name) else fail ScriptError { message: "the script has no `{name} BYTES` line" }
}

fn expected(what: Str, found: [Str]) -> ScriptError {
  ScriptError { message: "expected {what}, but found `{found.join(" ")}`" }
}

fn Draft.add_line(edit self, words: [Str]) {
  match words {
    ["row", key, value] => if @values.put(key, value) is not none {
      fail ScriptError { message: "there's already a row with the key `{key}`" }
    }
    ["row", ..] => fail expected("`row KEY VALUE`", words)
    ["at", time, ..] => {
      step = Step { time: parse_millis(time), action: @parse_action(words[2..]) }
      @steps.push(step)
    }
    ["nodes" | "page" | "split-at", number] => @set(words[0], number, least: 1)
    ["merge-below", number] => @set(words[0], number, least: 0)
    else => fail expected("a setting and its number, `row` or `at`", words)
  }
}

fn Draft.set(edit self, name: Str, word: Str, least: Int) {
  number = word.to_int() else fail expected("a number", [word])
  if number < least {
    fail ScriptError { message: "`{name}` has to be at least {least}" }
  }

  if @settings.put(name, number) is not none {
    fail ScriptError { message: "`{name}` is set twice" }
  }
}

fn Draft.parse_action(edit self, words: [Str]) -> Action {
  if words is [first, ..] and first.strip_suffix(":") is some(client) and not client.is_empty() {
    return :operate(client, parse_operation(words[1..]))
  }

  match words {
    ["crash", name, "for", time] => :crash(@parse_node(name), parse_millis(time))
    ["cut", a, b, "for", time] => :disturb(:cut(@parse_node(a), @parse_node(b)), parse_millis(time))
    ["lose", share, "for", time] => :disturb(:lose(parse_percent(share)), parse_millis(time))
    ["duplicate", share, "for", time] =>
      :disturb(:duplicate(parse_percent(share)), parse_millis(time))
    ["delay", most, "for", time] => :disturb(:delay(parse_millis(most)), parse_millis(time))
    ["on", purpose, stage, "crash", victim, "for", time] => :set_trap(Trap {
      purpose: Purpose.from_name(purpose) else fail expected("split or merge", [purpose]),
      stage: Stage.from_name(stage)
        else fail expected("frozen, copied, released, arrived or canceled", [stage]),
      victim: Victim.from_name(victim) else fail expected("sender, receiver or both", [victim]),
      duration: parse_millis(time),
    })
    else => fail expected("`CLIENT: OPERATION` or `FAULT for MS`", words)
  }
}

fn parse_operation(words: [Str]) -> Operation {
  match words {
    ["scan"] => :scan(Span {})
    ["scan", "from", start] => :scan(Span { start })
    ["scan", "to", end] => :scan(Span { end })
    ["scan", "from", start, "to", end] => :scan(Span { start, end })
    ["put", key, value] => :write(Write { key, value })
    ["delete", key] => :write(Write { key, value: none })
    else => fail expected("`scan [from KEY] [to KEY]`, `put KEY VALUE` or `delete KEY`", words)
  }
}

fn Draft.parse_node(edit self, word: Str) -> NodeId {
  if word.strip_prefix("n")?.to_int() is some(number) and NodeId.of(number) is some(id) {
    @highest_node = max(@highest_node, id)
    return id
  }

  fail expected("a node such as n1", [word])
}

fn parse_millis(word: Str) -> Millis {
  if word.to_int() is some(number) and Millis.of(number) is some(millis) { return millis }
  fail expected("milliseconds from 0 to {max_millis}", [word])
}

fn parse_percent(word: Str) -> Percent {
  if word.strip_suffix("%")?.to_int() is some(number) and Percent.of(number) is some(percent) {
    return percent
  }

  fail expected("0% to 100%", [word])
}
