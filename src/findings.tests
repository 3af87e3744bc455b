import ./disk { Item }

const file = Item { path: "f", real: "/f", kind: :file }

test "the cheapest way to a place that couldn't be searched is kept, whichever is noted first" {
  var findings = Findings.new("f")
  costs: List<Int?> = each([none, 3, 5], [5, 3, none], [3, none, 5])
  for cost in costs { findings.note_unsearched(cost, :refuses_reading(file)) }
  expect findings.unsearched.values().map(place => place.cost) == [3]
}
