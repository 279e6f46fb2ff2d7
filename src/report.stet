// What the command prints about a finished run.
import ./audit { Holding }
import ./cluster { Cluster, Entry, Finished }
import ./family { Family }
import ./span { Span }

pub fn lines(run: Cluster, with_trace: Bool) -> List<Text> {
  survivors = run.holdings()
  tree = Family(run.history, survivors)
  var out = List<Text>()
  add_section(edit out, "Family tree", tree.draw())

  ranges = survivors.map(holding => {
    rows = holding.range.rows.with_noun("row", "rows")
    "{tree.name(holding.range.id)} {holding.range.span} {rows} on n{holding.node}"
  })

  add_section(edit out, "Ranges at the end", ranges)
  if run.script.pool is not none { add_nodes(edit out, run, survivors) }

  var incidents = List<Text>()
  for entry in run.history {
    if with_trace or entry.incident is :crashed(_, _) {
      incidents.push("{entry.time} ms: n{entry.node} {describe(entry, tree)}")
    }
  }

  for trap in run.traps {
    incidents.push("never happened: the crash on {trap.purpose.name} {trap.stage.name}")
  }

  if not incidents.is_empty() {
    add_section(edit out, if with_trace { "Timeline" } else { "Crashes" }, incidents)
  }

  for done in run.finished {
    if done.operation is :scan(span) {
      add_section(
        edit out,
        scan_heading(done, span),
        done.outcome.rows.map(row => "{row.key} {row.value}"),
      )
    }
  }

  out
}

pub fn summary(run: Cluster) -> List<Text> {
  var out = List<Text>()
  add_nodes(edit out, run, run.holdings())
  out
}

data Totals { ranges: Int = 0, rows: Int = 0, bytes: Int = 0 }

fn add_nodes(edit out: List<Text>, run: Cluster, survivors: [Holding]) {
  var totals = List.filled(run.script.node_count, Totals {})
  for holding in survivors {
    edit total = totals[holding.node - 1]
    total.ranges += 1
    total.rows += holding.range.rows
    total.bytes += holding.range.bytes
  }

  var nodes = List<Text>()
  for index, total in totals {
    counts = [
      total.ranges.with_noun("range", "ranges"),
      total.rows.with_noun("row", "rows"),
      total.bytes.with_noun("byte", "bytes"),
    ]

    service = if run.is_in_service(index + 1) { "" } else { ", out of service" }
    nodes.push("n{index + 1} {counts.join(", ")}{service}")
  }

  add_section(edit out, "Nodes at the end", nodes)
}

fn add_section(edit out: List<Text>, heading: Str, body: [Text]) {
  if not out.is_empty() { out.push("") }
  out.push(heading)
  for line in body { out.push("  {line}") }
}

fn describe(entry: Entry, tree: Family) -> Text {
  match entry.incident {
    :did(:split(parent, left, right)) => "split {tree.name(parent.id)} at {right.span.start} into {tree.name(left.id)} and {tree.name(right.id)}"
    :did(:merge(left, right, merged)) =>
      "merged {tree.name(left.id)} and {tree.name(right.id)} into {tree.name(merged.id)}"
    :did(:move(move, stage)) => "marked {tree.name(move.range)} {stage.name} (n{move.from} to n{move.to}, for a {move.purpose.name})"
    :did(:service(:in_service)) => "joined"
    :did(:service(:draining)) => "began to drain"
    :did(:service(:drained)) => "drained"
    :crashed(until, some(trap)) =>
      "crashed on {trap.purpose.name} {trap.stage.name}, until {until} ms"
    :crashed(until, none) => "crashed, until {until} ms"
    :restarted => "restarted"
  }
}

fn scan_heading(done: Finished, span: Span) -> Text {
  counts = [
    done.outcome.rows.size.with_noun("row", "rows"),
    done.outcome.pages.with_noun("page", "pages"),
    done.outcome.refusals.with_noun("refusal", "refusals"),
    done.outcome.retries.with_noun("retry", "retries"),
  ]
  "Scan of {span} by {done.client}, {done.began} to {done.ended} ms: {counts.join(", ")}"
}
