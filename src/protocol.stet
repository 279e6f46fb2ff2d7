// The messages between clients and nodes. Any of them may be lost, late or repeated.
import random
import ./handoff { Move, Verdict }
import ./range { Page, Range, RangeId, Write }
import ./routes { Hint, Place }
import ./span { Span }

// How long to wait for an answer at first, in milliseconds of simulated time.
pub const first_timeout = 50

// Chooses the waits of one client or node.
pub type Backoff { dice: random.Rng }

pub fn Backoff.new(seed: u64) -> Backoff { Backoff { dice: random.new(seed) } }

// How long to wait before the next try. It grows with the time already spent, so that a long outage
// costs few messages. It's random, or else those who waited together could all miss a node each
// time that it was briefly down, and wait ever longer.
pub fn Backoff.wait(edit self, waited: Int) -> Int {
  require waited >= 0

  max(first_timeout, @dice.between(waited / 6, waited / 3))
}

test "a retry waits 50 ms, or from a sixth to a third of the time already spent" {
  (waited, least, most) = each((0, 50, 50), (150, 50, 50), (240, 50, 80), (600, 100, 200))
  var backoff = Backoff(1)
  waits = List.filled_by(2000, _ => backoff.wait(waited))
  expect waits.min() == least and waits.max() == most
}

pub type Operation = scan(Span) | write(Write)

pub fn Operation.key(self) -> Str {
  match self {
    :scan(span) => span.start
    :write(write) => write.key
  }
}

pub data Request {
  client: Text,
  number: Int,     // A retry has the same number, and the next request a higher one.
  range: RangeId,  // The range that the client believes to hold the key.
  operation: Operation,
  max_rows: Int,
}

pub type Answer = page(Page) | written | refused

// The hint is the node's best knowledge of where the request's key is.
pub data Reply { number: Int, answer: Answer, hint: Hint }

// Tells whoever holds `neighbor` that the range beside it would merge. That one, the prober, is
// small, or is empty, or could take in an empty one.
pub data Probe {
  ticket: Int,
  neighbor: Place,
  prober: Hint,
  bytes: Int,  // The prober's size.
}

// What a node says of itself. Of two, the one with the higher version is the newer.
pub data Status { version: Int, is_in_service: Bool, load: Int }

pub data Poll { ticket: Int, status: Status }

// Why a receiver is saying that it has a copy, which it does until it has a verdict. If the move
// has timed out, this tells the sender what the late answer shows about its timeout.
pub type Occasion =
  | prompt         // The copy has just come, so the answer times the network.
  | retry          // It has had no verdict yet, so the answer may have waited out a cut.
  | after_restart  // It has crashed since the copy came, so the answer says nothing of the network.

pub type PeerMessage =
  | copy_of(Move, Range)
  | copied(Move, Occasion)
  | verdict(Move, Verdict)
  | over(Move)  // It was canceled, or its range has arrived.
  | probe(Probe)
  | noted(Probe)            // The neighbor's node has seen the probe.
  | elsewhere(Probe, Hint)  // The probe went to the wrong node.
  | seek(Probe)             // A broadcast. The neighbor's node answers by `elsewhere`.
  | inquire(Move)           // A broadcast. The node that has the move's keys answers by `over`.
  | poll(Poll)
  | polled(Poll, Status)
