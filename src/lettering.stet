// Fits words into the room that there is for them. An SVG can't measure its own text, so this goes
// by the bold letters of a wide font.

// As a share of the font's size.
table letter_width(letter: Char) -> F64 {
  ' ' or 'I' or 'f' or 'i' or 'j' or 'l' or 'r' or 't' or '.' or ',' or '-' => 0.5
  'M' or 'W' or 'm' or 'w' or '@' or '%' => 1.11
  'a'..='z' or '0'..='9'                 => 0.72
  '!'..='~'                              => 0.88
  else                                   => 1.2
}

// How wide any of these texts can be, in a font of size 1.
pub fn widest(texts: [Text]) -> F64 {
  texts.map(text => text.char_list().sum(letter => letter_width(letter))).max() else 0.0
}

// The size of font, up to `usual`, at which each of these texts fits in `room` pixels.
pub fn size_for(texts: [Text], room: F64, usual: F64) -> F64 {
  min(usual, (10.0 * room / widest(texts)).floor() / 10.0)
}

expect ["", "bone", "WWWW"].map(text => size_for([text], 60.0, 15.0)) == [15.0, 15.0, 13.5]
