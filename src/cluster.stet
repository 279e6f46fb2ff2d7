// Runs a script: the nodes, the clients and the network between them, on a simulated clock.
part session

import ./audit { Holding }
import ./client { Client, Outcome }
import ./fleet { Fleet }
import ./locator { Locator }
import ./network { Link, Network }
import ./node { Event }
import ./pool { Order }
import ./protocol { Operation, Reply, Request }
import ./range { Row, ascending, includes }
import ./routes { NodeId, Place, first_node }
import ./script { Action, Script, Trap }
import ./span { Span }

// No wait is more than a script's longest duration or twice the time so far, so with this limit the
// time that anything is due fits in an Int.
pub const max_time = 1_000_000_000_000_000_000
pub type Time = Int where 0 <= it <= max_time

pub data OutOfTime {}

pub type Incident = did(Event) | crashed(until: Int, trap: Trap?) | restarted

pub data Entry { time: Int, node: NodeId, incident: Incident }

pub type Finished {
  pub readonly client: Text,
  pub readonly operation: Operation,
  pub readonly began: Int,
  pub readonly ended: Int,
  pub readonly outcome: Outcome,
  // The cluster's past when the operation ended, and where in that it began.
  past: ProofOnly<List<Fleet>>,
  since: ProofOnly<Mark>,
}
  // A scan returns each row that existed throughout it once, in order, and makes no row up.
  claim if @operation is :scan(span) { is_right_scan(@outcome.rows, span, @past, @since) }

type Due =
  | step(Action)
  | node_message(NodeId, node.Input)
  | broadcast(Place, missed: List<NodeId>, node.Input)
  | node_timer(NodeId, crashes: Int, node.Timer)
  | restart(NodeId, crashes: Int)
  | client_input(Text, client.Input)
  | next_operation(Text)

// The box keeps it small, since the agenda moves it many times.
data Appointment { time: Int, order: Int, due: Box<Due> }

fn is_sooner(a: Appointment, b: Appointment) -> Bool { (a.time, a.order) < (b.time, b.order) }

// A timer or a restart carries the count of crashes, and is void if there has been another since.
data Power { crashes: Int = 0, down_until: Int? = none }

pub type Cluster {
  pub readonly script: Script,
  network: Network,
  fleet: Fleet,
  locator: Locator = Locator.new(),
  past: ProofOnly<List<Fleet>>,  // Each state that the fleet has been in.
  power: Map<NodeId, Power> = Map(),
  held_orders: Map<NodeId, List<Order>> = Map(),  // These wait for their nodes to restart.
  sessions: Map<Text, Session> = Map(),
  agenda: Heap<Appointment> = Heap(),
  appointments_made: Int = 0,
  pub readonly now: Time = 0,
  pub readonly traps: List<Trap> = [],  // These are set, and haven't been sprung.
  pub readonly history: List<Entry> = [],
  pub readonly finished: List<Finished> = [],
}
  claim @past.size > 0 and identical(@past[@past.size - 1], @fleet)
  // Every key has always belonged to exactly one range, whatever was lost, late or crashed.
  claim every fleet in @past { fleet.every_key_has_one_range() }
  // No key has ever been on a drained node, or on its way to or from one.
  claim every fleet in @past { fleet.needs_no_drained_node() }
  // That's because the ends of each move agree, and every message that's on its way is true.
  claim every fleet in @past { fleet.moves_agree() }
  claim every appointment in @agenda.items() { @may_happen(appointment.due) }
  // No scan that's under way has skipped a row.
  claim every name, session in @sessions {
    session.client.name == name and session.is_on_track(@past)
  }

// Whether this could be on the agenda. Once it could, it always can, so it may be late or repeated.
spec fn Cluster.may_happen(self, due: Due) -> Bool {
  match due {
    :node_message(to, input) => @may_reach(to, input)
    :broadcast(_, _, input) => every to: NodeId { @may_reach(to, input) }
    :client_input(name, input) => input is not :begin(_)
      and @sessions.get(name) is some(session)
      and session.may_take(input, @past)
    else => true
  }
}

spec fn Cluster.may_reach(self, to: NodeId, input: node.Input) -> Bool {
  match input {
    :peer(_, message) => @fleet.is_true(to, message)
    :request(request) =>
      @sessions.get(request.client) is some(session) and session.has_asked(request)
    else => true
  }
}

// Whether all that could be on the agenda before still could.
spec fn Cluster.follows(self, was: Cluster) -> Bool {
  every due: Due {
    if was.may_happen(due) { @may_happen(due) }
  }
}

pub fn Cluster.new(take script: Script, seed: u64) -> Cluster {
  fleet = Fleet(script.node_count, script.limits, script.pool, replace(edit script.rows, []))
  steps = replace(edit script.steps, [])

  var cluster = Cluster { script, network: Network(seed), past: proof_only([fleet]), fleet }
  for step in take steps { cluster.schedule(step.time, :step(take step.action)) }
  cluster.run_node(first_node, :start)
  cluster
}

// Runs until nothing is left to happen, which comes about because every fault has an end.
pub fn Cluster.run(edit self) {
  while @step() {}
  @check_ownership()
}

// Makes the next thing happen. Returns false if there's none.
pub fn Cluster.step(edit self) -> Bool {
  next = @agenda.pop(is_sooner) else return false
  @now = Time.of(next.time) else fail OutOfTime {}
  match take next.due {
    :step(action) => @act(action)
    :node_message(id, input) => if @is_up(id) { @run_node(id, input) }
    :broadcast(place, missed, input) => if @heeder(place) is some(id) and not missed.has(id) {
      @run_node(id, input)
    }
    :node_timer(id, crashes, timer) => if crashes == @crashes(id) { @run_node(id, :timer(timer)) }
    :restart(id, crashes) => if crashes == @crashes(id) { @restart(id) }
    :client_input(name, input) => @run_client(name, input)
    :next_operation(name) => @begin_operation(name)
  }

  true
}

pub fn Cluster.holdings(self) -> List<Holding> { audit.holdings(@fleet.nodes) }

pub fn Cluster.is_in_service(self, id: NodeId) -> Bool { @fleet.is_in_service(id) }

pub fn Cluster.check_ownership(self) {
  if not audit.every_key_has_one_range(@fleet.nodes) { panic("a key is in no range, or in two") }
}

fn Cluster.schedule(edit self, wait: Int, take due: Due) {
  proved require @may_happen(due)

  @appointments_made += 1
  @agenda.push(
    Appointment { time: @now + wait, order: @appointments_made, due: Box.of(due) },
    is_sooner,
  )
}

fn Cluster.transmit(edit self, link: Link, due: Due) {
  proved require @may_happen(due)

  for wait in @network.transit_times(@now, link) { @schedule(wait, due) }
}

fn Cluster.act(edit self, take action: Action) {
  match take action {
    :operate(name, operation) => {
      if not @sessions.has(name) {
        newcomer = Client(
          name,
          @script.node_count,
          @script.page_rows,
          seed: u64(@sessions.size),
          has_pool: @script.pool is not none,
        )
        @sessions[name] = Session { client: newcomer }
      }

      @session(name).operations.push_back(operation)
      @begin_operation(name)
    }
    :order(id, order) => if @is_up(id) {
      @run_node(id, :order(order))
    } else {
      @held_orders.get_or_insert(id, []).push(order)
    }
    :crash(id, duration) => @crash(id, duration, trap: none)
    :disturb(fault, duration) => @network.disturb(fault, until: @now + duration)
    :set_trap(trap) => @traps.push(trap)
  }
}

fn Cluster.is_up(self, id: NodeId) -> Bool { @power.get(id)?.down_until is none }

// Returns the node that would heed a broadcast about this place, if it came now.
fn Cluster.heeder(self, place: Place) -> NodeId? {
  id = @locator.find(place)
  holder = @fleet.nodes.get(id) else panic("a node that has had a range has been added")
  if @is_up(id) and holder.heeds(place) { id } else { none }
}

fn Cluster.crashes(self, id: NodeId) -> Int { @power.get(id)?.crashes else 0 }

fn Cluster.record(edit self, id: NodeId, take incident: Incident) {
  @history.push(Entry { time: @now, node: id, incident })
}

fn Cluster.crash(edit self, id: NodeId, duration: Int, trap: Trap?) {
  claim @follows(old self)

  // A node that is down already stays down until both outages are over.
  until = max(@now + duration, @power.get(id)?.down_until else @now)
  @power[id] = Power { crashes: @crashes(id) + 1, down_until: until }
  @fleet.crash(id)
  @past = proof_only(@past + [@fleet])
  @schedule(until - @now, :restart(id, @crashes(id)))
  @record(id, :crashed(until, trap))
  @check_ownership()
}

fn Cluster.restart(edit self, id: NodeId) {
  @power[id] = Power { crashes: @crashes(id) }
  @record(id, :restarted)
  @run_node(id, :start)

  // No trap can crash it again meanwhile, since none of these turns takes a move to a new stage.
  for order in @held_orders.swap_remove(id) else [] { @run_node(id, :order(order)) }
}

fn Cluster.run_node(edit self, id: NodeId, take input: node.Input) {
  proved require @may_happen(:node_message(id, input))

  @fleet.add(id)
  effects = @fleet.handle(id, @now, input)
  @past = proof_only(@past + [@fleet])
  spec after_turn = self
  prove every effect in effects {
    if effect is :reply(name, reply) { @may_happen(:client_input(name, :reply(reply))) }
  }

  for effect in effects {
    invariant @follows(after_turn)

    if effect is :record(event) {
      @record(id, :did(event))
      @locator.follow(id, event)
      @spring_trap(event)
    }
  }

  // A trap catches the node after it has written to its disk, and before it has told anyone.
  if not @is_up(id) { return }

  for effect in take effects {
    // What the node said in its turn is still true, even if a trap has since crashed another.
    invariant @follows(after_turn)

    match take effect {
      :reply(name, reply) => @transmit(:with_client, :client_input(name, :reply(reply)))
      :send(to, message) => @transmit(:between(id, to), :node_message(to, :peer(id, message)))
      :broadcast(place, message) => {
        missed = @network.out_of_reach(@now, id)
        @transmit(:to_all, :broadcast(place, missed, :peer(id, message)))
      }
      :wake(wait, timer) => @schedule(wait, :node_timer(id, @crashes(id), timer))
      :record(_) => {}
    }
  }
}

fn Cluster.spring_trap(edit self, event: Event) {
  :move(move, stage) = event else return
  at = @traps.find_where(trap => trap.purpose == move.purpose and trap.stage == stage) else return
  trap = @traps.remove(at)
  if trap.victim is :sender | :both { @crash(move.from, trap.duration, trap) }
  if trap.victim is :receiver | :both { @crash(move.to, trap.duration, trap) }
}

fn Cluster.session(self, name: Str) -> edit Session {
  @sessions.get(name) else panic("a client has a session from its first operation on")
}

fn Cluster.begin_operation(edit self, name: Str) {
  edit session = @session(name)
  if not session.client.is_idle() { return }
  operation = session.operations.first() else return
  session.began = @now
  session.since = proof_only(Mark { index: @past.size - 1 })
  @run_client(name, :begin(operation))
}

fn Cluster.run_client(edit self, name: Str, take input: client.Input) {
  proved require @sessions.get(name) is some(session) and session.may_take(input, @past)

  now = @now
  past = @past
  effects = @session(name).handle(now, input, past)
  spec after_turn = self
  for index, effect in effects {
    invariant identical(@sessions, after_turn.sessions) or (index == 1 and effects.size == 1)

    match effect {
      :send(to, request) => @transmit(:with_client, :node_message(to, :request(request)))
      :broadcast(request) => {
        place = Place.at(request.operation.key())
        @transmit(:to_all, :broadcast(place, [], :request(request)))
      }
      :wake(wait, retry) => @schedule(wait, :client_input(name, :timer(retry)))
      :finish(outcome) => {
        edit session = @session(name)
        operation = session.operations.pop_front() else panic("it was under way")
        @finished.push(Finished {
          client: name,
          operation,
          began: session.began,
          ended: now,
          outcome,
          past: @past,
          since: session.since,
        })

        @schedule(0, :next_operation(name))
      }
    }
  }
}
