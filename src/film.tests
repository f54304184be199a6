import ./measures { shots_per_second }
import ./samples { frame_of }

fn check_film_of(whole: Frame) {
  breaks = collapse.load_until_it_drops(whole)
  shots = shoot(whole, Stage(whole), breaks).shots
  expect shots[0].load == 0.0 and shots[0].broken == 0
  expect shots[shots.size - 1].broken == breaks.size
  for i in 1..shots.size {
    (before, after) = (shots[i - 1], shots[i])
    expect before.load <= after.load
    for step in breaks[..after.broken] { expect after.strains[step.member] == 0.0 }
    if after.broken == before.broken { continue }

    step = breaks[before.broken]
    expect after.broken == before.broken + 1
    expect before.load == step.load and after.load == step.load
    expect before.strains[step.member].abs() > 1.0 - 1e-9
  }
}

test "the film shows each break in turn, at its load, with the member at its strength" (seed: u64) {
  check_film_of(samples.random_frame(seed))
}

test "it does so when there are more breaks than the film has time for" {
  check_film_of(samples.fraying_rope(each(250, 450)))
}

test "a loaded roof sags, with its tie pulled and its rafters pushed" {
  roof = samples.roof()
  placed = Stage(roof)
  shots = shoot(roof, placed, collapse.load_until_it_drops(roof)).shots
  peak = shots.last_where(shot => shot.broken == 0) else panic("the roof stands at first")
  expect peak.strains.map(strain => strain.round_to(3)) == [0.16, -0.667, -1.0]
  expect peak.joints[0] == placed.joints[0]
  expect 10.0 < peak.joints[2].y - placed.joints[2].y < 17.0
}

test "the sag is only for show, so it doesn't change where a frame comes to rest" (seed: u64) {
  whole = samples.random_frame(seed)
  breaks = collapse.load_until_it_drops(whole)
  bulging = breaks.map(step => Break { ..step, sag: step.sag.map(sag => -sag) })
  (shots, others) =
    (shoot(whole, Stage(whole), breaks).shots, shoot(whole, Stage(whole), bulging).shots)

  // A frame that's caught at once may keep its sag, and its last shudder.
  for j, at in shots[shots.size - 1].joints {
    expect (at - others[others.size - 1].joints[j]).length() < 50.0
  }
}

test "hundreds of breaks still make a short film" {
  rope =
    frame_of("joint A 0 1; joint B 0 0; support A pin; load B" + "; member A B 1 1".repeat(300))
  breaks = collapse.load_until_it_drops(rope)
  expect breaks.size == 300
  expect F64(shoot(rope, Stage(rope), breaks).shots.size) / shots_per_second < 30.0
}
