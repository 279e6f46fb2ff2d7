// Reads a script: the limits, the rows, what the clients do and the faults. README.md has the
// format.
import ./handoff { Purpose }
import ./limits { Limits }
import ./network { Fault, Millis, Percent, max_millis }
import ./node { Stage }
import ./pool { Order, Pool }
import ./protocol { Operation }
import ./range { Row, Write }
import ./routes { NodeId, first_node }
import ./span { Span }

pub type Victim = sender | receiver | both

// A crash that waits for the next move to reach a stage.
pub data Trap { purpose: Purpose, stage: Stage, victim: Victim, duration: Millis }

pub type Action =
  | operate(client: Text, Operation)
  | order(NodeId, Order)
  | crash(NodeId, duration: Millis)
  | disturb(Fault, duration: Millis)
  | set_trap(Trap)

pub data Step { line: Int, time: Millis, action: Action }

pub data Script {
  limits: Limits,
  node_count: NodeId,
  pool: Pool?,
  page_rows: Int,
  rows: List<Row>,  // In the order of their keys.
  steps: List<Step>,
}

pub data ScriptError { message: Text }

const default_node_count = 3
const default_page_rows = 10
const max_listed_nodes = 200

data Setting { line: Int, number: Int }

data Mention { line: Int, node: NodeId }

// What has been read so far.
data Draft {
  line: Int = 0,
  settings: Map<Text, Setting> = Map(),
  merge_empty: Bool = false,
  values: Map<Text, Text> = Map(),
  steps: List<Step> = [],
  mentions: List<Mention> = [],
}

pub fn parse(text: Str, with_summary: Bool = false) -> Script {
  var draft = Draft {}
  for index, line in text.lines() {
    if line.is_blank() or line.trim_start().starts_with("#") { continue }
    draft.line = index + 1
    draft.add_line(line.words().list()) catch e { fail mistake(draft.line, e.message) }
  }

  node_count = draft.settings.get("nodes")?.number else default_node_count
  if draft.mentions.first_where(mention => mention.node > node_count) is some(stray) {
    fail mistake(stray.line, "there's no n{stray.node}, since the last node is n{node_count}")
  }

  has_pool =
    draft.settings.has("balance-within") or draft.steps.any(step => step.action is :order(_, _))
  if (has_pool or with_summary)
      and draft.settings.get("nodes") is some(nodes)
      and node_count > max_listed_nodes {
    cause = if has_pool { "`join`, `drain` or `balance-within`" } else { "`--summary`" }
    fail mistake(nodes.line, "`nodes` can be at most {max_listed_nodes} with {cause}")
  }

  pool = if has_pool { some(draft.pool(node_count)) } else { none }

  var rows = draft.values.map((key, value) => Row { key, value })
  rows.sort_with((a, b) => a.key < b.key)
  Script {
    limits: Limits {
      split_at: draft.required("split-at"),
      merge_below: draft.required("merge-below"),
      merge_empty: draft.merge_empty,
    },
    node_count,
    pool,
    page_rows: draft.settings.get("page")?.number else default_page_rows,
    rows,
    steps: take draft.steps,
  }
}

// Finds who starts out of service, and checks that somebody is always in it.
fn Draft.pool(self, node_count: NodeId) -> Pool {
  var orders = List<(Step, NodeId, Order)>()
  for step in @steps {
    if step.action is :order(id, order) { orders.push((step, id, order)) }
  }

  orders.sort_by(((step, _, _)) => (step.time, step.line))

  var seen = Set.of([first_node]), starts_out = Set<NodeId>()
  for (_, id, order) in orders {
    if seen.add(id) and order is :join { starts_out.add(id) }
  }

  var out = copy starts_out
  for (step, id, order) in orders {
    _ = if order is :drain { out.add(id) } else { out.swap_remove(id) }
    if out.size == node_count {
      fail mistake(step.line, "draining n{id} would leave no node in service")
    }
  }

  Pool { starts_out, balance_within: @settings.get("balance-within")?.number }
}

fn mistake(line: Int, message: Str) -> ScriptError {
  ScriptError { message: "line {line}: {message}" }
}

fn Draft.required(self, name: Str) -> Int {
  @settings.get(name)?.number
    else fail ScriptError { message: "the script has no `{name} BYTES` line" }
}

fn expected(what: Str, found: [Str]) -> ScriptError {
  ScriptError { message: "expected {what}, but found `{found.join(" ")}`" }
}

fn Draft.add_line(edit self, words: [Str]) {
  match words {
    ["row", key, value] => if @values.put(key, value) is not none {
      fail ScriptError { message: "there's already a row with the key `{key}`" }
    }
    ["row", ..] => fail expected("`row KEY VALUE`", words)
    ["at", time, ..] => {
      step = Step { line: @line, time: parse_millis(time), action: @parse_action(words[2..]) }
      @steps.push(step)
    }
    ["nodes" | "page" | "split-at", number] => @set(words[0], number, least: 1)
    ["merge-below" | "balance-within", number] => @set(words[0], number, least: 0)
    ["merge-empty"] => {
      if @merge_empty { fail ScriptError { message: "`merge-empty` is set twice" } }
      @merge_empty = true
    }
    ["merge-empty", ..] => fail expected("`merge-empty` with nothing after it", words)
    else => fail expected("a setting and its number, `row` or `at`", words)
  }
}

fn Draft.set(edit self, name: Str, word: Str, least: Int) {
  number = word.to_int() else fail expected("a number", [word])
  if number < least {
    fail ScriptError { message: "`{name}` has to be at least {least}" }
  }

  if @settings.put(name, Setting { line: @line, number }) is not none {
    fail ScriptError { message: "`{name}` is set twice" }
  }
}

fn Draft.parse_action(edit self, words: [Str]) -> Action {
  if words is [first, ..] and first.strip_suffix(":") is some(client) and not client.is_empty() {
    return :operate(client, parse_operation(words[1..]))
  }

  match words {
    ["join", name] => :order(@parse_node(name), :join)
    ["drain", name] => :order(@parse_node(name), :drain)
    ["join" | "drain", ..] => fail expected("`{words[0]} NODE`", words)
    ["crash", name, "for", time] => :crash(@parse_node(name), parse_millis(time))
    ["cut", a, b, "for", time] => :disturb(:cut(@parse_node(a), @parse_node(b)), parse_millis(time))
    ["lose", share, "for", time] => :disturb(:lose(parse_percent(share)), parse_millis(time))
    ["duplicate", share, "for", time] =>
      :disturb(:duplicate(parse_percent(share)), parse_millis(time))
    ["delay", most, "for", time] => :disturb(:delay(parse_millis(most)), parse_millis(time))
    ["on", purpose, stage, "crash", victim, "for", time] => :set_trap(Trap {
      purpose: Purpose.from_name(purpose)
        else fail expected("split, merge, drain or balance", [purpose]),
      stage: Stage.from_name(stage)
        else fail expected("frozen, copied, released, arrived or canceled", [stage]),
      victim: Victim.from_name(victim) else fail expected("sender, receiver or both", [victim]),
      duration: parse_millis(time),
    })
    else => fail expected("`CLIENT: OPERATION` or `FAULT for MS`", words)
  }
}

fn parse_operation(words: [Str]) -> Operation {
  match words {
    ["scan"] => :scan(Span {})
    ["scan", "from", start] => :scan(Span { start })
    ["scan", "to", end] => :scan(Span { end })
    ["scan", "from", start, "to", end] => :scan(Span { start, end })
    ["put", key, value] => :write(Write { key, value })
    ["delete", key] => :write(Write { key, value: none })
    else => fail expected("`scan [from KEY] [to KEY]`, `put KEY VALUE` or `delete KEY`", words)
  }
}

fn Draft.parse_node(edit self, word: Str) -> NodeId {
  if word.strip_prefix("n")?.to_int() is some(number) and NodeId.of(number) is some(id) {
    @mentions.push(Mention { line: @line, node: id })
    return id
  }

  fail expected("a node such as n1", [word])
}

fn parse_millis(word: Str) -> Millis {
  if word.to_int() is some(number) and Millis.of(number) is some(millis) { return millis }
  fail expected("milliseconds from 0 to {max_millis}", [word])
}

fn parse_percent(word: Str) -> Percent {
  if word.strip_suffix("%")?.to_int() is some(number) and Percent.of(number) is some(percent) {
    return percent
  }

  fail expected("0% to 100%", [word])
}
