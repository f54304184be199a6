import ./samples

const roof_forces = [4.0 / 6.0, -5.0 / 6.0, -5.0 / 6.0]

test "accepts the forces worked out by hand" { expect is_balanced(samples.roof(), roof_forces) }

test "rejects any one force that's a little off, or isn't a number" {
  var forces = roof_forces
  forces[each(0..3)] += each(1e-5, -1e-5, F64.nan(), F64.infinity())
  expect not is_balanced(samples.roof(), forces)
}

test "rejects forces that are missing, zero or reversed" {
  expect not is_balanced(samples.roof(), roof_forces[..2])
  expect not is_balanced(samples.roof(), [0.0, 0.0, 0.0])
  expect not is_balanced(samples.roof(), roof_forces.map(force => -force))
}
