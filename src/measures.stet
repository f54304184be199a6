// The measures of time and distance that the animation's modules share. Each of these rests only on
// those after it: picture, film, ending, fall, tether, and this one.

pub const shots_per_second = 25.0

// In pixels. A joint has fallen if it gets this far from its place.
pub const least_fall = 40.0
