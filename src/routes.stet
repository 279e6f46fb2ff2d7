// A map from keys to the ranges and nodes that were last known to hold them. It may be outdated.
import sorted { SortedMap }
import ./range { RangeId, first_id }
import ./span { Span, is_before }

pub type NodeId = Int where it >= 1

// The node that holds the whole table at the start.
pub const first_node: NodeId = 1

pub data Route { range: RangeId, node: NodeId, version: Int }

// News of where a span's keys are.
pub data Hint { span: Span, route: Route }

// A key, or the spot just below one. The two sides of a boundary are `below` and `at` its key.
pub type Place = at(Text) | below(Text)

pub fn Place.other_side(self) -> Place {
  match self {
    :at(key) => :below(key)
    :below(key) => :at(key)
  }
}

// Of pieces of the key space that are stored by their starts, finds the last to start by `place`.
pub fn start_for<V>(pieces: SortedMap<Text, V>, place: Place) -> Text? {
  claim if pieces.is_valid() and place is :at(key) {
    (result is none or result is some(start) and start <= key and pieces.has(start))
      and every piece in pieces.entries() {
        if piece.key <= key { result is some(start) and piece.key <= start }
      }
  }

  earlier = match place {
    :at(key) => pieces.iter().at_most(key)
    :below(key) => pieces.iter().less_than(key)
  }

  for piece in earlier.descending() { return piece.key }
  none
}

// Each piece reaches to the start of the next, and the first starts at "", so every key has a
// route.
pub type RouteMap { pieces: SortedMap<Text, Route> }

// Returns the map of the table as it is before the first split.
pub fn RouteMap.new() -> RouteMap {
  var pieces = SortedMap<Text, Route>.new()
  _ = pieces.put("", Route { range: first_id, node: first_node, version: 0 })
  RouteMap { pieces }
}

pub fn RouteMap.look_up(self, place: Place) -> Hint {
  start = start_for(@pieces, place) else panic("nothing is below the empty key")
  route = @pieces.get(start) else panic("the piece was just found")
  for next in @pieces.iter().greater_than(start) {
    return Hint { span: Span { start, end: next.key }, route }
  }

  Hint { span: Span { start }, route }
}

// Takes the hint for those of its keys where it's newer than the map. So a late hint does no harm.
pub fn RouteMap.learn(edit self, hint: Hint) {
  @cut_at(hint.span.start)
  if hint.span.end is some(end) { @cut_at(end) }

  var covered = List<(Text, Route)>()
  for (start, route) in @pieces.iter().at_least(hint.span.start).pairs() {
    if not is_before(start, hint.span.end) { break }
    covered.push((start, if route.version < hint.route.version { hint.route } else { route }))
  }

  for index, (start, route) in covered {
    continues_last = index > 0 and covered[index - 1].1 == route
    _ = if continues_last { @pieces.remove(start) } else { @pieces.put(start, route) }
  }
}

// Learns a hint about this place if it's news there, and returns whether it was. An outdated hint
// is often wide, so going through its other keys could cost as much as the whole map.
pub fn RouteMap.reroutes(edit self, place: Place, hint: Hint) -> Bool {
  if hint.route.version <= @look_up(place).route.version { return false }
  @learn(hint)
  true
}

fn RouteMap.cut_at(edit self, key: Text) { _ = @pieces.put(key, @look_up(:at(key)).route) }
