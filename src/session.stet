// A client in a cluster, and the claims that follow its scans from their requests to their results.
part of cluster

// A client, with the operations that it hasn't finished. The first of them may be under way.
data Session {
  client: Client,
  operations: Deque<Operation> = Deque(),
  began: Int = 0,
  since: ProofOnly<Mark> = proof_only(Mark { index: 0 }),  // Where in the past that one began.
}

// Passes an input to the client. The past is only for the claims.
fn Session.handle(
  edit self,
  now: Int,
  take input: client.Input,
  _past: ProofOnly<List<Fleet>>,
) -> List<client.Effect> {
  proved require @is_on_track(_past) and @may_take(input, _past)
  claim @is_on_track(_past)
  claim @client.name == old @client.name
    and @since == old @since
    and identical(@operations, old @operations)

  // The requests and replies that are still on their way stay harmless.
  claim every request: Request {
    if (old self).has_asked(request) { @has_asked(request) }
  }

  claim every reply: Reply {
    if (old self).may_hear(reply, _past) { @may_hear(reply, _past) }
  }

  claim every effect in result {
    if effect is :send(_, request) | :broadcast(request) {
      request.client == @client.name and @has_asked(request)
    }
  }

  claim every effect in result {
    if effect is :finish(outcome) {
      result.size == 1
        and @client.pending() is none
        and if @operations.first() is some(:scan(span)) {
          is_right_scan(outcome.rows, span, _past, @since)
        }
    }
  }

  @client.handle(now, input)
}

// A position in a cluster's past.
spec data Mark { index: Int }

// Whether the table has had a row with this key at every moment from the mark on. Its value may
// have changed.
spec fn lasted(past: [Fleet], since: Mark, key: Text) -> Bool {
  every i in 0..past.size {
    if i >= since.index { past[i].has_key(key) }
  }
}

// Whether the table has had this very row at any moment from the mark on.
spec fn appeared(past: [Fleet], since: Mark, row: Row) -> Bool {
  any i in 0..past.size { i >= since.index and past[i].has_row(row) }
}

// Whether these rows have all of the span's that lasted, once and in order, and none that's made
// up.
spec fn is_right_scan(rows: [Row], span: Span, past: [Fleet], since: Mark) -> Bool {
  every key: Text {
    if span.has(key) and lasted(past, since, key) { includes(rows, key) }
  }
    and ascending(rows)
    and every row in rows { span.has(row.key) and appeared(past, since, row) }
}

// Whether a scan under way has made no row up, and has or still wants each row that has lasted.
spec fn Session.is_on_track(self, past: [Fleet]) -> Bool {
  pending = @client.pending() else return true
  operation = @operations.first() else return false
  :scan(span) = operation else return pending is :write(_)
  :scan(wanted) = pending else return false
  0 <= @since.index < past.size
    and every key: Text {
      if wanted.has(key) { span.has(key) }
    }
    and every row in @client.collected() { span.has(row.key) and appeared(past, @since, row) }
    and every key: Text {
      if span.has(key) and lasted(past, @since, key) {
        includes(@client.collected(), key) or wanted.has(key)
      }
    }
}

// Whether a request is an old one of this client's, or is just what it's waiting for.
spec fn Session.has_asked(self, request: Request) -> Bool {
  request.number < @client.number
    or (request.number == @client.number and @client.pending() == request.operation)
}

// Whether a reply is an old one, or else any page in it agrees with the table during this scan.
spec fn Session.may_hear(self, reply: Reply, past: [Fleet]) -> Bool {
  if reply.number != @client.number { return reply.number < @client.number }
  :page(page) = reply.answer else return true
  some(:scan(wanted)) = @client.pending() else return false
  every row in page.rows { page.covers(wanted, row.key) and appeared(past, @since, row) }
    and every key: Text {
      if page.covers(wanted, key) and lasted(past, @since, key) { includes(page.rows, key) }
    }
}

// Whether the client may be given this input.
spec fn Session.may_take(self, input: client.Input, past: [Fleet]) -> Bool {
  match input {
    :begin(operation) => @operations.first() == operation and 0 <= @since.index < past.size
    :reply(reply) => @may_hear(reply, past)
    :timer(_) => true
  }
}
