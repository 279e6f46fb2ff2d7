// Decides where a node's ranges should go, given the others' loads. It sends nothing itself.
import ./range { RangeId }
import ./routes { NodeId }

// A round of planning sends about this many ranges to each node at most, and the next round the
// rest. So a failed round costs little, however many ranges there are.
pub const batch_size = 256

// A range that's free to move.
pub data Parcel { id: RangeId, start: Text, bytes: Int }

// A node in service that might be given ranges.
pub data Taker { node: NodeId, load: Int }

pub data Shipment { parcel: Parcel, to: NodeId }

fn is_emptier(a: Taker, b: Taker) -> Bool { (a.load, a.node) < (b.load, b.node) }

// Gives each range to whoever is then the emptiest.
pub fn spread(parcels: [Parcel], take takers: List<Taker>) -> List<Shipment> {
  var queue = Heap.of(takers, is_emptier), shipments = List<Shipment>()
  for parcel in parcels {
    emptiest = queue.pop(is_emptier) else break
    shipments.push(Shipment { parcel, to: emptiest.node })
    queue.push(Taker { ..emptiest, load: emptiest.load + parcel.bytes }, is_emptier)
  }

  shipments
}

// Whether a node that has a range of this size is uneven with one whose load is lower by the gap.
// Moving that range then brings the two closer, so balancing comes to an end.
pub fn is_uneven(gap: Int, bytes: Int, tolerance: Int) -> Bool {
  gap > tolerance and 0 < bytes < gap
}

// What a node weighs up in a round of balancing. It leaves out the ranges that are moving already.
pub data Giver {
  load: Int,
  smallest: Int,  // The bytes of its smallest range that isn't empty.
  tolerance: Int,
  nodes_in_service: Int,
}

// Returns those that it should give to. It passes over any that are nearer to itself than to the
// emptiest, since they'd only have to hand the ranges on.
pub fn Giver.choose(self, others: [Taker]) -> List<Taker> {
  lowest = others.min_by(other => other.load)?.load else return []
  others.filter(other => {
    gap = @load - other.load
    is_uneven(gap, @smallest, @tolerance) and gap >= other.load - lowest
  })
}

// If every node gave this much to each emptier one, they'd all be level. So each can plan alone,
// and together they don't overfill a newcomer.
fn Giver.allowance(self, taker: Taker) -> Int {
  min((@load - taker.load) / @nodes_in_service, batch_size * @smallest)
}

// The most ranges that `share` could use.
pub fn Giver.most_parcels(self, takers: [Taker]) -> Int {
  1 + takers.sum(taker => @allowance(taker)) / @smallest
}

// Shares out the first of its ranges, which come smallest first, among takers that it has chosen.
// The first taker gets at least one, and what one can't use of its allowance passes to the next.
pub fn Giver.share(self, parcels: [Parcel], takers: [Taker]) -> List<Shipment> {
  var shipments = List<Shipment>()
  var credit = 0, left = @load

  // Each move has to be between uneven nodes even if it's the last to happen, which holds as long
  // as the giver keeps more than this.
  var reserve = 0
  for taker in takers {
    credit += @allowance(taker)
    if shipments.is_empty() { credit = max(credit, @smallest) }
    var filled = taker.load
    while parcels.get(shipments.size) is some(parcel) and parcel.bytes <= credit {
      needed = max(reserve, filled + max(@tolerance - parcel.bytes, 0))
      if left - parcel.bytes <= needed { break }
      shipments.push(Shipment { parcel, to: taker.node })
      reserve = needed
      credit -= parcel.bytes
      left -= parcel.bytes
      filled += parcel.bytes
    }
  }

  shipments
}
