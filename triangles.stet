// The factors L and U, as the steps of a whole elimination, and the substitutions that use them.
// Nothing here checks an answer.

import ./arithmetic { Solvable }
import ./elimination { Step }

pub data Triangles<A: Solvable> {
  arithmetic: A,
  row_count: Size,
  column_count: Size,
  steps: List<Step<A.Value>>,

  // If the pivots were reused, this is how many entries they gave when they were searched for.
  searched_size: Int? = none,
}

pub fn Triangles.is_reused(self) -> Bool { @searched_size is not none }
pub fn Triangles.entry_count(self) -> Int { @steps.sum(step => entries_in(step)) }

pub fn entries_in<T: Owned + Copy>(step: Step<T>) -> Int {
  1 + step.others.size + step.multipliers.size
}

// Whether a call is about the matrix or its transpose.
pub type Form = plain | transposed

pub fn Form.other(self) -> Form {
  if self is :plain { :transposed } else { :plain }
}

// Solves the equations that have pivots. Unknowns with no pivot are zero.
pub fn Triangles.substitute(self, form: Form, take right_side: List<A.Value>) -> List<A.Value> {
  var totals = right_side, unknowns = @zero_unknowns(form)
  match form {
    :plain => @forward(edit totals)
    :transposed => @forward_transposed(edit totals)
  }

  @backward(form, totals, edit unknowns)
  unknowns
}

// Solves for a right side of zeros, with a one for this unknown, which mustn't have a pivot.
pub fn Triangles.null_vector(self, form: Form, free: Size) -> List<A.Value> {
  var unknowns = @zero_unknowns(form)
  unknowns[free] = @arithmetic.one()
  @backward(form, @zero_unknowns(form.other()), edit unknowns)
  unknowns
}

fn Triangles.zero_unknowns(self, form: Form) -> List<A.Value> {
  List.filled(if form is :plain { @column_count } else { @row_count }, @arithmetic.zero())
}

fn Triangles.forward(self, edit totals: [A.Value]) {
  for step in @steps {
    total = copy totals[step.pivot.row]
    if @arithmetic.is_zero(total) { continue }
    for entry in step.multipliers {
      totals[entry.row] = @minus_product(totals[entry.row], entry.value, total)
    }
  }
}

fn Triangles.forward_transposed(self, edit totals: [A.Value]) {
  for step in @steps {
    if @arithmetic.is_zero(totals[step.pivot.column]) { continue }
    total = @arithmetic.divide(totals[step.pivot.column], step.pivot.value)
    for entry in step.others {
      totals[entry.column] = @minus_product(totals[entry.column], entry.value, total)
    }

    totals[step.pivot.column] = total
  }
}

// Fills in the unknowns that have pivots, which start as zeros.
fn Triangles.backward(self, form: Form, totals: [A.Value], edit unknowns: [A.Value]) {
  for step in reverse @steps {
    (row, column) = (step.pivot.row, step.pivot.column)
    match form {
      :plain => {
        var total = copy totals[row]
        for entry in step.others {
          total = @minus_product(total, entry.value, unknowns[entry.column])
        }

        if @arithmetic.is_zero(total) { continue }
        unknowns[column] = @arithmetic.divide(total, step.pivot.value)
      }
      :transposed => {
        var total = copy totals[column]
        for entry in step.multipliers {
          total = @minus_product(total, entry.value, unknowns[entry.row])
        }

        if not @arithmetic.is_zero(total) { unknowns[row] = total }
      }
    }
  }
}

// The determinant of these rows and columns, which have to be just those that have pivots.
pub fn Triangles.determinant(self, rows: [Size], columns: [Size]) -> A.Value {
  var product = @arithmetic.one()
  for step in @steps { product = @arithmetic.multiply(product, step.pivot.value) }
  is_negated = is_odd(@steps.map(step => step.pivot.row), rows)
    != is_odd(@steps.map(step => step.pivot.column), columns)
  if is_negated { @arithmetic.negate(product) } else { product }
}

// Whether it takes an odd number of swaps to put the lines in their sorted order.
fn is_odd(lines: [Size], sorted: [Size]) -> Bool {
  var places = lines.map(line => sorted.partition_point(other => other < line)), swaps = 0
  for at in 0..places.size {
    while places[at] != at {
      places.swap(at, places[at])
      swaps += 1
    }
  }

  swaps % 2 == 1
}

fn Triangles.minus_product(self, total: A.Value, a: A.Value, b: A.Value) -> A.Value {
  @arithmetic.add(total, @arithmetic.negate(@arithmetic.multiply(a, b)))
}
