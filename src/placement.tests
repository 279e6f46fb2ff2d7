import ./range { first_id }

fn parcels_of(sizes: [Int]) -> List<Parcel> {
  sizes.map(bytes => Parcel { id: first_id, start: "", bytes })
}

// Returns the nodes n2, n3 and so on, with these loads.
fn takers_with(loads: [Int]) -> List<Taker> {
  List.filled_by(loads.size, i => Taker { node: i + 2, load: loads[i] })
}

test "a drain fills the emptiest nodes first" {
  shipments = spread(parcels_of([10, 0, 10, 10, 10]), takers_with([25, 0, 99]))
  expect shipments.map(shipment => shipment.to) == [3, 3, 3, 3, 2]
  expect spread(parcels_of([10]), []).is_empty()
}
