// Reads a frame from its description, which README.md explains.
import vectors { vec2 }
import ./frame { Amount, Coordinate, Frame, Joint, Member, Stiffness, Support, has_no_repeats }
import ./sticks { Layers, Stack, Stick, most_layers_possible }

// `line` is none for a mistake in the description as a whole.
pub data Mistake { line: Int?, message: Text }

pub fn Mistake.describe(self) -> Text {
  if @line is some(line) { "line {line}: {@message}" } else { @message }
}

// A member has to be at least this share of the frame's size, or rounding would swamp the others.
const shortest_share = 1e-6

// In a frame that's far smaller than this, the squares of lengths would round to 0.
const shortest_length = 1e-9

type Reader {
  frame: Frame = Frame { title: "Loaded until it drops", unit: "N", joints: [], members: [] },
  joint_by_name: Map<Text, Size> = Map(),
  stick: Stick? = none,
  joined_by_sticks: Set<(Size, Size)> = Set(),  // The earlier joint of each pair comes first.
  line: Int = 0,
}
  claim has_no_repeats(@frame.members)
  claim every member in @frame.members {
    if member.stack is not none {
      @joined_by_sticks.has((min(member.from, member.to), max(member.from, member.to)))
    }
  }

pub fn read_frame(text: Str) -> Frame {
  claim if succeeds { has_no_repeats(result.members) }

  var reader = Reader {}
  for index, line in text.trim_prefix("\u{feff}").lines() {
    reader.line = index + 1
    reader.read_line(line)
  }

  var result = take reader.frame
  check_whole(result)
  move_near_origin(edit result)
  total = result.joints.sum(joint => joint.share)
  for edit joint in result.joints { joint.share /= total }
  result
}

// Far from 0 0, floats are too coarse to keep a frame's lines straight and its halves alike. So
// it's moved until the box around it touches 0 0.
fn move_near_origin(edit whole: Frame) {
  (low, high) = whole.bounds()
  nearest = vec2(0.0, 0.0).max(low).min(high)
  for edit joint in whole.joints {
    joint.at = vec2(difference(joint.at.x, nearest.x), difference(joint.at.y, nearest.y))
  }
}

// Subtracts the decimals that were typed, where they're so close that the floats' errors would
// show.
fn difference(a: F64, b: F64) -> F64 {
  if not (0.5 <= a / b <= 2.0) { return a - b }
  (a_digits, a_exponent) = a.decimal_digits() else panic("a position is finite")
  (b_digits, b_exponent) = b.decimal_digits() else panic("a position is finite")
  exponent = min(a_exponent, b_exponent)
  digits = a_digits * 10.pow(a_exponent - exponent) - b_digits * 10.pow(b_exponent - exponent)
  F64.from_decimal(digits, exponent)
}

fn Reader.read_line(edit self, line: Str) {
  // A title may have a # in it, as in "Bridge #2".
  if line.words().first() == "title" {
    @frame.title = line.trim().trim_prefix("title").trim()
    return
  }

  words = line.cut('#').0.words().list()
  match words {
    [] => {}
    ["unit", unit] => @frame.unit = unit
    ["stick", length, pull, push, buckle] => @set_stick(length, pull, push, buckle)
    ["joint", name, x, y] => @add_joint(name, x, y)
    ["support", name, kind] => @add_support(name, kind)
    ["member", from, to] => @add_member_of_sticks(from, to, "1")
    ["member", from, to, layers] => @add_member_of_sticks(from, to, layers)
    ["member", from, to, pull, push] => @add_member(from, to, pull, push, "1")
    ["member", from, to, pull, push, stiffness] => @add_member(from, to, pull, push, stiffness)
    ["load", name] => @add_load(name, "1")
    ["load", name, share] => @add_load(name, share)
    else => fail @mistake("expected {form_of(words[0])}")
  }
}

table form_of(keyword: Str) -> Str {
  "unit"    => "unit NAME"
  "stick"   => "stick LENGTH PULL PUSH BUCKLE"
  "joint"   => "joint NAME X Y"
  "support" => "support JOINT KIND"
  "member"  => "member JOINT JOINT PULL PUSH [STIFFNESS], or member JOINT JOINT [LAYERS] below a stick line"
  "load"    => "load JOINT [SHARE]"
  else      => "title, unit, stick, joint, support, member or load"
}

fn Reader.set_stick(edit self, length: Str, pull: Str, push: Str, buckle: Str) {
  if @stick is not none { fail @mistake("there's already a stick line") }
  @stick = Stick {
    length: @amount("length", length),
    pull: @amount("strength", pull),
    push: @amount("strength", push),
    buckle: @amount("strength", buckle),
  }
}

fn Reader.add_joint(edit self, name: Str, x: Str, y: Str) {
  if @joint_by_name.has(name) { fail @mistake("there's already a joint {name}") }
  at = vec2(@coordinate(x), @coordinate(y))
  @joint_by_name[name] = @frame.joints.size
  @frame.joints.push(Joint { name, at })
}

fn Reader.add_support(edit self, name: Str, kind: Str) {
  index = @joint(name)
  support = Support.from_name(kind) else :free
  if support is :free {
    fail @mistake("a support is a pin, a roller or a slider, not {kind}")
  }

  if @frame.joints[index].support is not :free { fail @mistake("{name} already has a support") }
  @frame.joints[index].support = support
}

fn Reader.add_member(edit self, from: Str, to: Str, pull: Str, push: Str, stiffness: Str) {
  member = Member {
    from: @joint(from),
    to: @joint(to),
    pull: @amount("strength", pull),
    push: @amount("strength", push),
    stiffness: @stiffness(stiffness),
  }

  @frame.members.push(member)
}

fn Reader.add_member_of_sticks(edit self, from: Str, to: Str, layers: Str) {
  stick = @stick else fail @mistake("expected {form_of("member")}")
  (start, end) = (@joint(from), @joint(to))
  (a, b) = (@frame.joints[start].at, @frame.joints[end].at)

  // The frame hasn't been moved near 0 0 yet, so a plain subtraction could cost a stick.
  length = vec2(difference(b.x, a.x), difference(b.y, a.y)).length()
  member = Stack { layer: stick.layer(length), layers: @layers(layers) }.member(start, end)
    else fail @mistake("a strength is from 1e-9 to 1e9, and one of this member's wouldn't be")
  if not @joined_by_sticks.add((min(start, end), max(start, end))) {
    fail @mistake("{from}-{to} repeats a member of sticks, so use layers to thicken the first one")
  }

  @frame.members.push(member)
}

fn Reader.add_load(edit self, name: Str, share: Str) {
  index = @joint(name)
  if @frame.joints[index].share > 0.0 { fail @mistake("{name} already has a load") }
  @frame.joints[index].share = @amount("share", share)
}

fn Reader.joint(self, name: Str) -> Size {
  @joint_by_name.get(name) else fail @mistake("there's no joint {name} above this line")
}

fn Reader.number(self, word: Str) -> F64 {
  word.to_float() else fail @mistake("{word} isn't a number")
}

fn Reader.coordinate(self, word: Str) -> F64 {
  Coordinate.of(@number(word)) else fail @mistake("a position is from -1e9 to 1e9, not {word}")
}

fn Reader.amount(self, what: Str, word: Str) -> Amount {
  Amount.of(@number(word)) else fail @mistake("a {what} is from 1e-9 to 1e9, not {word}")
}

fn Reader.stiffness(self, word: Str) -> Stiffness {
  Stiffness.of(@number(word)) else fail @mistake("a stiffness is from 0.001 to 1000, not {word}")
}

fn Reader.layers(self, word: Str) -> Layers {
  number = @number(word)
  if number.to_int(1, most_layers_possible) is some(whole) and F64(whole) == number { return whole }
  fail @mistake("a member has 1 to {most_layers_possible} whole layers, not {word}")
}

fn Reader.mistake(self, message: Str) -> Mistake { Mistake { line: @line, message } }

fn refuse(message: Str) { fail Mistake { line: none, message } }

fn check_whole(whole: Frame) {
  if whole.members.is_empty() { refuse("the frame has no members") }
  if whole.joints.all(joint => joint.support is :free) { refuse("the frame has no supports") }
  if whole.joints.all(joint => joint.share == 0.0) { refuse("the frame has no load") }

  shortest = max(whole.extent().max_abs_component() * shortest_share, shortest_length)
  var is_used = List.filled(whole.joints.size, false)
  for member in whole.members {
    if whole.span(member).length() <= shortest {
      refuse("member {whole.name_of(member)} has both ends at the same place")
    }

    is_used[member.from] = true
    is_used[member.to] = true
  }

  for index, joint in whole.joints {
    if not is_used[index] { refuse("joint {joint.name} has no members") }
    if joint.share > 0.0 and joint.support.holds_y {
      refuse("the load on {joint.name} rests on its support, so it wouldn't test the frame")
    }
  }
}
