// Decides where a node's ranges should go, given the others' loads. It sends nothing itself.
import ./range { RangeId }
import ./routes { NodeId }

// A round of planning sends about this many ranges to each node at most, and the next round the
// rest. So a failed round costs little, however many ranges there are.
pub const batch_size = 256

// A range that's free to move.
pub data Parcel { id: RangeId, start: Text, bytes: Int }

// A node in service that might be given ranges.
pub data Taker { node: NodeId, load: Int }

pub data Shipment { parcel: Parcel, to: NodeId }

fn is_emptier(a: Taker, b: Taker) -> Bool { (a.load, a.node) < (b.load, b.node) }

// Gives each range to whoever is then the emptiest.
pub fn spread(parcels: [Parcel], take takers: List<Taker>) -> List<Shipment> {
  var queue = Heap.of(takers, is_emptier), shipments = List<Shipment>()
  for parcel in parcels {
    emptiest = queue.pop(is_emptier) else break
    shipments.push(Shipment { parcel, to: emptiest.node })
    queue.push(Taker { ..emptiest, load: emptiest.load + parcel.bytes }, is_emptier)
  }

  shipments
}
