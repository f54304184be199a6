// For a sparse matrix B that's given a row at a time, this keeps the upper triangular R with
// RᵀR = BᵀB. Building R by rotations, and never forming BᵀB, keeps twice as many digits, which is
// what tells a limp frame from a mechanism.

pub data Entry { column: Size, value: F64 }

// `rows[i]` is R's row i, from the diagonal to its last entry. It's empty if column i of B is a
// combination of the columns before it.
pub type Factor { rows: List<List<F64>> }

// What's left of a row counts as rounding once it's this small beside the row's weight.
const negligible = 1e-9

pub fn Factor.new(columns: Size) -> Factor { Factor { rows: List.filled(columns, List<F64>()) } }

// Adds `weight` times a row whose entries are 1 or less. This is fastest if the rows come in order
// of their first columns.
pub fn Factor.add_row(edit self, entries: [Entry], weight: F64) {
  first = entries.map(entry => entry.column).min() else return
  var row = List<F64>()
  for entry in entries {
    row.grow_to(max(row.size, entry.column - first + 1), 0.0)
    row[entry.column - first] = entry.value * weight
  }

  var at = 0
  while at < row.size {
    edit kept = @rows[first + at]
    if kept.is_empty() {
      if row[at].abs() > negligible * weight {
        kept.extend(row[at..])
        return
      }
    } else if row[at] != 0.0 {
      width = max(kept.size, row.size - at)
      kept.grow_to(width, 0.0)
      row.grow_to(at + width, 0.0)
      rotate(edit kept, edit row[at..])
    }

    at += 1
  }
}

// Mixes two rows of one width so that `cleared` starts with 0.
fn rotate(edit kept: [F64], edit cleared: [F64]) {
  length = kept[0].hypot(cleared[0])
  cos = kept[0] / length
  sin = cleared[0] / length
  for i in 0..kept.size {
    (kept[i], cleared[i]) = (cos * kept[i] + sin * cleared[i], cos * cleared[i] - sin * kept[i])
  }
}

// Returns an x with BᵀB x = `target`, if there is one. If there's none, the answer is wrong, so the
// caller has to check it.
pub fn Factor.solve(self, take target: List<F64>) -> List<F64> {
  for i, row in @rows {
    target[i] = if row.is_empty() { 0.0 } else { target[i] / row[0] }
    for k in 1..row.size { target[i + k] -= row[k] * target[i] }
  }

  @substitute_back(target)
}

// Solves R x = `values` in place. Where R has no row, x keeps the given value.
fn Factor.substitute_back(self, take values: List<F64>) -> List<F64> {
  for i, row in reverse @rows {
    if row.is_empty() { continue }
    values[i] = (values[i] - dot(row[1..], values[i + 1..i + row.size])) / row[0]
  }

  values
}

// Returns unit vectors at right angles to each other, which span every x with B x = 0.
pub fn Factor.null_space(self) -> List<List<F64>> {
  var basis = List<List<F64>>()
  for column, row in @rows {
    if not row.is_empty() { continue }
    var vector =
      @substitute_back(List.filled_by(@rows.size, i => if i == column { 1.0 } else { 0.0 }))
    remove_parts_along(edit vector, basis)
    length = dot(vector, vector).sqrt()
    basis.push(vector.map(value => value / length))
  }

  basis
}

// `basis` holds unit vectors at right angles to each other.
pub fn remove_parts_along(edit vector: [F64], basis: [List<F64>]) {
  for unit in basis {
    part = dot(vector, unit)
    for i, value in unit { vector[i] -= part * value }
  }
}

pub fn dot(a: [F64], b: [F64]) -> F64 {
  require a.size == b.size

  var total = 0.0
  for i in 0..a.size { total += a[i] * b[i] }
  total
}
