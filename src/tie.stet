// Values within one part in a billion are tied, so that rounding never decides between them.

// Whether `a` is more than `b`, and they aren't tied. Neither may be negative.
pub fn exceeds(a: F64, b: F64) -> Bool { a > b * 1.000000001 }
