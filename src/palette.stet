// The colors that show strain.
import colors { Color }
import vectors { Vec3, vec3 }

const at_rest = vec3(226.0, 220.0, 204.0)
const pulled = vec3(255.0, 64.0, 40.0)
const pushed = vec3(24.0, 132.0, 255.0)

// Red, green and blue, from 0 to 255. `strain` is negative for a push, and a member that's past its
// strength looks like one that's at it.
pub fn strain_channels(strain: F64) -> Vec3<F64> {
  at_rest.mix(if strain < 0.0 { pushed } else { pulled }, min(strain.abs(), 1.0))
}

pub fn color_of(channels: Vec3<F64>) -> Color {
  colors.rgb(byte(channels.x), byte(channels.y), byte(channels.z))
}

pub fn strain_color(strain: F64) -> Color { color_of(strain_channels(strain)) }

fn byte(channel: F64) -> u8 { u8(channel.round().to_int_clamped(0, 255)) }

expect [-2.0, -1.0, 0.0, 0.5, 1.0].map(strain => "{strain_color(strain)}")
  == ["#1884ff", "#1884ff", "#e2dccc", "#f18e7a", "#ff4028"]
