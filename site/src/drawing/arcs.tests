test "an arc's width follows its admissions, and a town's own patients get no arc" {
  flows = [
    Flow { home: 0, hospital: 0, admissions: 9000 },
    Flow { home: 0, hospital: 1, admissions: 400 },
    Flow { home: 1, hospital: 0, admissions: 100 },
  ]
  expect arcs_of(flows, largest_trip(flows))
    == [Arc { flow: flows[2], width: 3.0 }, Arc { flow: flows[1], width: 12.0 }]
}

test "only the largest flows are drawn" {
  flows = List.filled_by(most_arcs + 10, i => Flow { home: 0, hospital: 1, admissions: i + 1 })
  arcs = arcs_of(flows, 1000)
  expect arcs.size == most_arcs and arcs[0].flow.admissions == 11
}

test "an arc runs from the home to the hospital" {
  path = Arc { flow: Flow { home: 1, hospital: 0, admissions: 1 }, width: 0.0 }.path(1.0)
  expect path.starts_with("M462.0 300.0Q") and path.contains("L662.0 318.0Q")
}
