// For a sparse matrix B that's given a row at a time, this keeps the upper triangular R with
// RᵀR = BᵀB + slack² I. Building R by rotations, and never forming BᵀB, keeps twice as many digits,
// which is what tells a limp frame from a mechanism.
//
// The tiny slack means that R always has an inverse. Looking for zeros on R's diagonal in its place
// would miss mechanisms in which joints are almost in line.
import random

pub data Entry { column: Size, value: F64 }

// `rows[i]` is R's row i, from the diagonal to its last entry.
pub type Factor { rows: List<List<F64>>, slack: F64 }

const slack_share = 1e-10
const null_rounds = 4

// No row may have a weight under `least_weight`.
pub fn Factor.new(columns: Size, least_weight: F64) -> Factor {
  slack = least_weight * slack_share
  diagonal: List<F64> = [slack]
  Factor { rows: List.filled(columns, diagonal), slack }
}

// Adds `weight` times a row whose entries are 1 or less. This is fastest if the rows come in order
// of their first columns.
pub fn Factor.add_row(edit self, entries: [Entry], weight: F64) {
  first = entries.map(entry => entry.column).min() else return
  var row = List<F64>()
  for entry in entries {
    row.grow_to(max(row.size, entry.column - first + 1), 0.0)
    row[entry.column - first] = entry.value * weight
  }

  var at = 0
  while at < row.size {
    if row[at] != 0.0 {
      edit kept = @rows[first + at]
      width = max(kept.size, row.size - at)
      kept.grow_to(width, 0.0)
      row.grow_to(at + width, 0.0)
      rotate(edit kept, edit row[at..])
    }

    at += 1
  }
}

// Mixes two rows of one width so that `cleared` starts with 0.
fn rotate(edit kept: [F64], edit cleared: [F64]) {
  length = kept[0].hypot(cleared[0])
  cos = kept[0] / length
  sin = cleared[0] / length
  for i in 0..kept.size {
    (kept[i], cleared[i]) = (cos * kept[i] + sin * cleared[i], cos * cleared[i] - sin * kept[i])
  }
}

// Returns an x for which BᵀB x is near `target`, if there is one. If there's none, the answer is
// huge and wrong, so the caller has to check it.
pub fn Factor.solve(self, take target: List<F64>) -> List<F64> {
  for i, row in @rows {
    target[i] /= row[0]
    for k in 1..row.size { target[i + k] -= row[k] * target[i] }
  }

  for i, row in reverse @rows {
    target[i] = (target[i] - dot(row[1..], target[i + 1..i + row.size])) / row[0]
  }

  target
}

// Returns unit vectors at right angles to each other, which span every x that B shrinks to less
// than `limit` times the least weight. `limit` has to be well above the slack's share.
pub fn Factor.null_space(self, limit: F64) -> List<List<F64>> {
  var basis = List<List<F64>>(), rng = random.new(1)
  while basis.size < @rows.size {
    start = List.filled_by(@rows.size, _ => rng.normal())
    basis.push(@null_vector_from(start, basis, limit) else break)
  }

  basis
}

// Solving magnifies the part of a vector that's in the null space by 1 / slack², and the rest by
// far less, so a few rounds leave only that part.
fn Factor.null_vector_from(
  self,
  take vector: List<F64>,
  found: [List<F64>],
  limit: F64,
) -> List<F64>? {
  var growth = 0.0
  for _ in 0..null_rounds {
    remove_parts_along(edit vector, found)
    vector = @solve(vector)
    remove_parts_along(edit vector, found)
    growth = dot(vector, vector).sqrt()
    for edit value in vector { value /= growth }
  }

  if growth * (limit * @slack / slack_share).powi(2) > 1.0 { vector } else { none }
}

// `basis` holds unit vectors at right angles to each other.
pub fn remove_parts_along(edit vector: [F64], basis: [List<F64>]) {
  for unit in basis {
    part = dot(vector, unit)
    for i, value in unit { vector[i] -= part * value }
  }
}

pub fn dot(a: [F64], b: [F64]) -> F64 {
  require a.size == b.size

  var total = 0.0
  for i in 0..a.size { total += a[i] * b[i] }
  total
}
