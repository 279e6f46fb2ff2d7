import ./range { first_id }

fn parcels_of(sizes: [Int]) -> List<Parcel> {
  sizes.map(bytes => Parcel { id: first_id, start: "", bytes })
}

// Returns the nodes n2, n3 and so on, with these loads.
fn takers_with(loads: [Int]) -> List<Taker> {
  List.filled_by(loads.size, i => Taker { node: i + 2, load: loads[i] })
}

test "a drain fills the emptiest nodes first" {
  shipments = spread(parcels_of([10, 0, 10, 10, 10]), takers_with([25, 0, 99]))
  expect shipments.map(shipment => shipment.to) == [3, 3, 3, 3, 2]
  expect spread(parcels_of([10]), []).is_empty()
}

test "two nodes are even if they're within the tolerance, or no range would bring them closer" {
  expect is_uneven(gap: 11, bytes: 10, tolerance: 10)
  expect not is_uneven(gap: 11, bytes: 10, tolerance: 11)
  expect not is_uneven(gap: 11, bytes: each(0, 11), tolerance: 0)
}

// Returns how many ranges go to each of the others, from a node with this many of ten bytes.
fn shares(count: Int, loads: [Int], tolerance: Int = 0) -> List<Int> {
  giver = Giver { load: 10 * count, smallest: 10, tolerance, nodes_in_service: loads.size + 1 }
  others = takers_with(loads)
  shipments = giver.share(parcels_of(List.filled(count, 10)), giver.choose(others))
  others.map(other => shipments.count(shipment => shipment.to == other.node))
}

test "a node gives a newcomer just its own part, and stops once they're even" {
  expect shares(128, [1280, 1280, 1280, 0]) == [0, 0, 0, 25]
  expect shares(100, [0, 0, 0]) == [25, 25, 25]
  expect shares(100, [900, 0]) == [0, 33]
  expect shares(100, [0], tolerance: 800) == [10]
  expect shares(100, [990]) == [0] and shares(100, [989]) == [1]
  expect shares(10_000, [0]) == [batch_size]
}

test "a share is never empty, and each move is between uneven nodes even if it comes last" (
  sizes: List<u8>,
  loads: List<u8>,
  tolerance: u8,
) {
  parcels = parcels_of(sizes.map(size => Int(size) + 1).sorted())
  smallest = parcels.first()?.bytes else return
  load = parcels.sum(parcel => parcel.bytes)
  giver = Giver { load, smallest, tolerance, nodes_in_service: loads.size + 1 }
  takers = giver.choose(takers_with(loads.map(each => Int(each))))
  expect takers.is_empty() == loads.all(each => load - each <= max(Int(tolerance), smallest))

  shipments = giver.share(parcels, takers)
  expect shipments.is_empty() == takers.is_empty() and shipments.size <= giver.most_parcels(takers)
  left = load - shipments.sum(shipment => shipment.parcel.bytes)
  var filled = Map.of(takers, taker => (taker.node, taker.load))
  for shipment in shipments {
    edit theirs = filled.get(shipment.to) else panic("only a taker gets a range")
    expect is_uneven(left + shipment.parcel.bytes - theirs, shipment.parcel.bytes, tolerance)
    theirs += shipment.parcel.bytes
  }
}
