// Members that are glued up from layers of craft sticks.
import ./frame { Amount, Frame, Member }
import ./tie { exceeds }

// No member can have more. A student's own limit, from the option, is always called `max_layers`.
pub const most_layers_possible = 9

pub type Layers = Int where 1 <= it <= most_layers_possible, "must be from 1 to 9"

// `buckle` is the push that buckles a whole stick.
pub data Stick { length: Amount, pull: Amount, push: Amount, buckle: Amount }

// One layer of a member. `buckle` is for the member's length, and `sticks` is how many it uses.
pub data Layer { pull: Amount, push: Amount, buckle: F64, sticks: Int }

pub data Stack { layer: Layer, layers: Layers }

pub fn Stick.layer(self, length: F64) -> Layer {
  needed = length / @length
  whole = if exceeds(needed, needed.round()) { needed.ceil() } else { needed.round() }
  Layer {
    pull: @pull,
    push: @push,
    buckle: @buckle * (@length / length).powi(2),
    sticks: whole.to_int() else panic("no member is 3e18 sticks long"),
  }
}

pub fn Stack.sticks(self) -> Int { @layers * @layer.sticks }

fn Stack.crushing_push(self) -> F64 { F64(@layers) * @layer.push }

fn Stack.buckling_push(self) -> F64 { F64(@layers * @layers * @layers) * @layer.buckle }

// Whether a push buckles it before it can be crushed.
pub fn Stack.buckles(self) -> Bool { exceeds(@crushing_push(), @buckling_push()) }

// Returns none if one of the member's strengths would be out of range.
pub fn Stack.member(self, from: Size, to: Size) -> Member? {
  Member {
    from,
    to,
    pull: try strength(F64(@layers) * @layer.pull),
    push: try strength(min(@crushing_push(), @buckling_push())),
    stiffness: F64(@layers),
    stack: self,
  }
}

// A value that's tied with an end of the range is taken as that end.
fn strength(value: F64) -> Amount? {
  if exceeds(value, 1e9) or exceeds(1e-9, value) { return none }
  Amount.of(value.clamp(1e-9, 1e9))
}

pub fn are_in(frame: Frame) -> Bool { frame.members.any(member => member.stack is not none) }

pub fn used_by(frame: Frame) -> Int { frame.members.sum(member => member.stack?.sticks() else 0) }

// Unlike `with_noun`, this adds no commas, since the lists' figures have none.
pub fn counted(count: Int) -> Text {
  if count == 1 { "1 stick" } else { "{count} sticks" }
}
