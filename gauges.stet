// What a search needs to tell whether an entry is large enough to be a stable pivot.

import ./arithmetic { Arithmetic }

// How large a stable pivot has to be, as a share of the largest entry in its row.
pub type Threshold = F64 where 0.0 <= it <= 1.0

pub data Gauge<A: Arithmetic> { arithmetic: read A, threshold: Threshold, is_measured: Bool }

// If values aren't measured, no entry is tiny.
pub inline fn Gauge.magnitude(self, value: A.Value) -> F64 {
  if @is_measured { @arithmetic.magnitude_if_any(value) else 0.0 } else { 0.0 }
}
