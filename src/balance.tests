import ./frame { Support }
import ./samples

const roof_forces = [4.0 / 6.0, -5.0 / 6.0, -5.0 / 6.0]

test "accepts the forces worked out by hand" { expect is_balanced(samples.roof(), roof_forces) }

test "rejects any one force that's a little off, or isn't a number" {
  var forces = roof_forces
  forces[each(0..3)] += each(1e-5, -1e-5, F64.nan(), F64.infinity())
  expect not is_balanced(samples.roof(), forces)
}

test "rejects forces that are missing, zero or reversed" {
  expect not is_balanced(samples.roof(), roof_forces[..2])
  expect not is_balanced(samples.roof(), [0.0, 0.0, 0.0])
  expect not is_balanced(samples.roof(), roof_forces.map(force => -force))
}

test "a support takes up a force only in the directions that it holds" {
  (support, holds_x, holds_y) = each(
    (Support.free, false, false),
    (Support.pin, true, true),
    (Support.roller, false, true),
    (Support.slider, true, false),
  )

  // One stick runs sideways from J, and one runs up. Neither has a load to hold.
  var corner = samples.frame_of("""
    joint J 0 0; joint X 1 0; joint Y 0 1; support X pin; support Y pin; load J
    member J X 1 1; member Y J 1 1
    """)
  corner.joints[0].share = 0.0
  corner.joints[0].support = support
  force = each(2e-6, -2e-6)
  expect is_balanced(corner, [force / 4.0, force / 4.0])
  expect is_balanced(corner, [force, 0.0]) == holds_x
  expect is_balanced(corner, [0.0, force]) == holds_y
}
