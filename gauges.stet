// What a search needs to tell whether an entry is large enough to be a stable pivot.

import ./arithmetic { Arithmetic }

// How large a stable pivot has to be, as a share of the largest entry in its row.
pub type Threshold = F64 where 0.0 <= it <= 1.0

pub data Gauge<A: Arithmetic> { arithmetic: read A, threshold: Threshold, is_measured: Bool }

// If values aren't measured, no entry is tiny.
pub inline fn Gauge.magnitude(self, value: A.Value) -> F64 {
  claim identical(result, @size_of(value))

  if not @is_measured { return 0.0 }
  size = @arithmetic.magnitude_if_any(value) else 0.0
  if size < 0.0 { refuse_negative_magnitude() }
  size
}

pub fn refuse_negative_magnitude() -> never { panic("a magnitude can't be negative") }

pub spec fn Gauge.size_of(self, value: A.Value) -> F64 {
  if @is_measured { magnitude_of(@arithmetic, value) } else { 0.0 }
}

// Claims reach an arithmetic's magnitudes only through this. Like the terms in terms/sums.stet, it
// keeps the arithmetic's code out of the proofs, and has a value where measuring would panic.
pub spec fn magnitude_of<A: Arithmetic>(arithmetic: A, value: A.Value) -> F64 {
  opaque

  claim not (result < 0.0)

  if not (arithmetic.magnitude_if_any(value) returns _) { return 0.0 }
  size = arithmetic.magnitude_if_any(value) else 0.0
  if size < 0.0 { 0.0 } else { size }
}
