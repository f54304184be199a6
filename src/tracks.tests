test "a steady move needs only the shots where it starts and stops" {
  places = [0.0, 0.0, 5.0, 10.0, 15.0, 15.0].map(x => vec2(x, 7.0))
  expect place(places).text() == """
    <animateTransform attributeName="transform" type="translate" values="0 7;0 7;15 7;15 7" keyTimes="0;0.2;0.8;1" dur="0.2s" repeatCount="indefinite"/>
    """
}

test "an element is shown for just its shots" {
  expect shown(0, 5, 11).text().contains(`values="visible;hidden" keyTimes="0;0.5"`)
  expect shown(2, 5, 11).text().contains(`values="hidden;visible;hidden" keyTimes="0;0.2;0.5"`)
  expect lit(2, 11).text().contains(`values="0.25;1" keyTimes="0;0.2"`)
}

test "each shot of a very long film has a time of its own" {
  expect shown(3, 4, 100_001).text().contains(`keyTimes="0;0.00003;0.00004"`)
}

test "no shot is further than the tolerance from what the browser shows" (moves: List<i8>) {
  var samples: List<Vec4<F64>> = [Vec4.zero(), Vec4.zero()]
  for move in moves {
    samples.push(samples[samples.size - 1] + vec4(0.0, 0.0, F64(move), 0.0))
  }

  keys = key_shots(samples, 3.0)
  expect keys.first() == 0 and keys.last() == samples.size - 1
  for k in 1..keys.size {
    (start, end) = (keys[k - 1], keys[k])
    expect start < end
    slope = (samples[end].z - samples[start].z) / F64(end - start)
    for shot in start..end {
      expect samples[shot].z.is_near(samples[start].z + slope * F64(shot - start), 3.000001)
    }
  }
}
