// A range of original positions.
pub data Span { start: F64, end: F64 }

pub fn Span.size(self) -> F64 { @end - @start }

pub fn Span.fraction_at(self, position: F64) -> F64 {
  if position < @end { (position - @start) / @size() } else { 1.0 }  // It may be empty.
}

pub fn Span.split(self, at: F64) -> (Span, Span) {
  (Span { start: @start, end: at }, Span { start: at, end: @end })
}
