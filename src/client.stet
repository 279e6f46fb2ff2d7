// The rules that a client follows. It does one operation at a time, and its map changes only when a
// node's reply teaches it something.
import ./protocol { Answer, Backoff, Operation, Reply, Request, first_timeout }
import ./range { Page, Row, Write, ascending, in_order }
import ./routes { NodeId, RouteMap }
import ./span { Span }

// A scan's progress. It resumes from a key and not from a range, so boundaries can shift under it.
pub type Scan { pub readonly rows: List<Row> = [], pub readonly remaining: Span? }
  claim ascending(@rows)
  claim if @remaining is some(span) {
    every row in @rows { row.key < span.start }
  }

spec fn Scan.wants(self, key: Str) -> Bool { @remaining is some(span) and span.has(key) }

fn Scan.new(span: Span) -> Scan {
  claim result.rows.is_empty()
  claim every key: Text { result.wants(key) == span.has(key) }

  Scan { remaining: if span.is_empty() { none } else { span } }
}

fn Scan.add(edit self, take page: Page) {
  require @remaining is some(span) and page.fits(span)
  claim @rows == old @rows + old page.rows

  // It resumes at the page's `next`, so it still wants just the keys that the page didn't cover.
  claim @remaining?.start == old page.next
  claim if old @remaining is some(wanted) {
    every key: Text {
      @wants(key) == (wanted.has(key) and not (old page).covers(wanted, key))
    }
  }

  end = @remaining?.end
  @remaining = page.next.map(start => Span { start, end })
  @rows.append(take page.rows)
}

pub data Retry { number: Int, since: Int, tries: Int }

pub type Input = begin(Operation) | reply(Reply) | timer(Retry)

// How an operation went. A write has no rows or pages.
pub data Outcome { rows: List<Row> = [], pages: Int = 0, refusals: Int = 0, retries: Int = 0 }

pub type Effect =
  | send(NodeId, Request)
  | broadcast(Request)
  | wake(wait: Int, Retry)
  | finish(Outcome)

type Task = idle | scanning(Scan) | writing(Write)

pub type Client {
  pub readonly name: Text,
  node_count: NodeId,
  page_rows: Int,
  has_pool: Bool,
  backoff: Backoff,
  map: RouteMap = RouteMap.new(),
  // Only a reply with this number counts. Others are late or repeated.
  pub readonly number: Int = 0,
  task: Task = :idle,
  outcome: Outcome = Outcome {},
}
  claim @outcome.rows.is_empty()

pub fn Client.new(
  name: Str,
  node_count: NodeId,
  page_rows: Int,
  seed: u64,
  has_pool: Bool = false,
) -> Client {
  Client { name, node_count, page_rows, has_pool, backoff: Backoff(seed) }
}

pub fn Client.is_idle(self) -> Bool { @task is :idle }

// The rows that the scan under way has so far.
pub spec fn Client.collected(self) -> [Row] {
  if @task is :scanning(scan) { scan.rows } else { [] }
}

// The answer that this input brings to the current request, if any.
pub spec fn Client.answer_in(self, input: Input) -> Answer? {
  if input is :reply(reply) and reply.number == @number and reply.answer is not :refused {
    reply.answer
  } else {
    none
  }
}

// What is left to ask for after this input.
pub spec fn Client.pending_after(self, input: Input) -> Operation? {
  if input is :begin(operation) {
    return if operation is :scan(span) and span.is_empty() { none } else { operation }
  }

  answer = @answer_in(input) else return @pending()
  if answer is :page(page) and page.next is some(start) and @pending() is some(:scan(wanted)) {
    return :scan(Span { start, end: wanted.end })
  }

  none
}

// The rows that the operation has after this input, whether or not that finishes it.
pub spec fn Client.collected_after(self, input: Input) -> [Row] {
  if input is :begin(_) { return [] }
  if @answer_in(input) is some(:page(page)) { @collected() + page.rows } else { @collected() }
}

pub fn Client.handle(edit self, now: Int, take input: Input) -> List<Effect> {
  require if input is :begin(_) { @is_idle() }
  spec advances = old input is :begin(_) or (old self).answer_in(old input) is not none
  spec rows = (old self).collected_after(old input)

  // Only an answer to the current request moves an operation on, and it does so just once.
  claim @name == old @name
  claim if advances { @number > old @number } else { @number == old @number }
  claim @pending() == (old self).pending_after(old input)
  claim if @pending() is not none { @collected() == rows }
  claim if (old self).answer_in(old input) is some(answer) {
    (old self).pending() is some(asked) and (asked is :scan(_)) == (answer is :page(_))
  }

  // It finishes when nothing is left to ask for, with the rows of all its pages.
  claim if advances and @pending() is none {
    result is [:finish(outcome)] and @is_idle() and outcome.rows == rows and ascending(rows)
  } else {
    every effect in result { effect is not :finish(_) }
  }

  // Whatever it sends is the current request.
  claim every effect in result {
    if effect is :send(_, request) | :broadcast(request) {
      request.client == @name and request.number == @number and @pending() == request.operation
    }
  }

  match take input {
    :begin(operation) => {
      @task = match operation {
        :scan(span) => :scanning(Scan.new(span))
        :write(write) => :writing(write)
      }

      @advance(now)
    }
    :reply(reply) => if reply.number == @number { @on_reply(now, reply) } else { [] }
    :timer(retry) => if retry.number == @number { @on_timeout(now, retry) } else { [] }
  }
}

// Returns what is left to ask for, if anything.
pub fn Client.pending(self) -> Operation? {
  match @task {
    :idle => none
    :scanning(scan) => :scan(try scan.remaining)
    :writing(write) => :write(write)
  }
}

// Returns the current request, and the node that the map names for it.
fn Client.request(self) -> (NodeId, Request) {
  operation = @pending() else panic("a number is only current while its request is pending")
  route = @map.look_up(:at(operation.key())).route
  request = Request {
    client: @name,
    number: @number,
    range: route.range,
    operation,
    max_rows: @page_rows,
  }

  (route.node, request)
}

// Sends the next request, or finishes the operation.
fn Client.advance(edit self, now: Int) -> List<Effect> {
  @number += 1
  if @pending() is none {
    if take replace(edit @task, :idle) is :scanning(scan) { @outcome.rows = scan.rows }
    return [:finish(replace(edit @outcome, Outcome {}))]
  }

  (node, request) = @request()
  [:send(node, request), :wake(first_timeout, Retry { number: @number, since: now, tries: 1 })]
}

fn Client.on_reply(edit self, now: Int, take reply: Reply) -> List<Effect> {
  is_news = @map.reroutes(:at(@request().1.operation.key()), reply.hint)
  match take reply.answer {
    :refused => {
      @outcome.refusals += 1
      if not is_news { return [] }  // The range is moving, so wait for the timer.
      (node, request) = @request()
      return [:send(node, request)]
    }
    :written => if @task is :writing(_) { @task = :idle } else { panic("only a write is written") }
    :page(page) => {
      @outcome.pages += 1

      // allow(slow-guard): checking a page costs no more than receiving it.
      if edit @task is :scanning(scan) { scan.add(page) } else { panic("only a scan gets a page") }
    }
  }

  @advance(now)
}

fn Client.on_timeout(edit self, now: Int, retry: Retry) -> List<Effect> {
  @outcome.retries += 1
  (node, request) = @request()
  var effects: List<Effect> = [:send(node, request)]

  // A node that is down can't say that the key has left it, so ask the others in turn as well.
  // A pool may have many that are switched off, which would take too many turns to get past.
  if @has_pool and retry.tries > 1 {
    effects.push(:broadcast(request))
  } else if @node_count > 1 {
    other = 1 + (retry.tries - 1) % (@node_count - 1)
    effects.push(:send(if other < node { other } else { other + 1 }, request))
  }

  effects.push(:wake(@backoff.wait(now - retry.since), Retry { ..retry, tries: retry.tries + 1 }))
  effects
}
