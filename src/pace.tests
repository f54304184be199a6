fn pace_for(loads: [F64]) -> Pace {
  Pace(loads.map(load => Break { member: 0, load, forces: [], sag: [] }))
}

test "the load waits for half a second, rises for five, and waits again" {
  var pace = pace_for([100.0])
  loads = pace.rise_to(100.0)
  expect loads.size == 150 and loads.is_sorted()
  expect loads[12] == 0.0 and loads[75].is_near(50.0, 1e-9) and loads[138] == 100.0
}

test "a break at the same load as the last still gets its waits" {
  var pace = pace_for([100.0, 100.0])
  _ = pace.rise_to(100.0)
  expect pace.rise_to(100.0) == List.filled(25, 100.0)
}
