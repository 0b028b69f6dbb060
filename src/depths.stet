// Depths below the surface, in centimeters. They're exact decimals, so nothing is ever rounded.

pub type Depth = Decimal(2)

// The depths from `top` down to `bottom`. It includes its top and not its bottom, so two spans that
// meet have no depth in common.
pub data Span { top: Depth, bottom: Depth } where 0 <= top < bottom

pub spec fn Span.covers(self, depth: Depth) -> Bool { @top <= depth < @bottom }

pub fn show(depth: Depth) -> Text { depth.text().without_trailing_zeros() }

pub Span is Shown {
  fn text(self) -> Text { "{show(@top)}-{show(@bottom)}" }
}

expect "{Span { top: 0, bottom: 10.5 }}" == "0-10.5"
expect "{Span { top: 0.25, bottom: 100 }}" == "0.25-100"
