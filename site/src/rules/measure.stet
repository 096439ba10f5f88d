// Lengths and positions. They're exact decimals, so a cut that just meets a limit always passes.
import json { Json }

// Millimeters, to a hundredth. A position is measured from end A of the uncut bar.
pub type Mm = Decimal(2)

// What someone may type as a size, and as a size that can be zero, such as that of no hole.
pub type Dimension = Mm where 0.01 <= it <= 2000, "Use 0.01 to 2000 mm."
pub type Allowance = Mm where 0 <= it <= 2000, "Use 0 to 2000 mm."

// The bar's two ends keep their names however it's turned around.
pub table End | letter: Str {
  a           | "A"
  b           | "B"
}

End is Json

pub fn End.other(self) -> End {
  if self == :a { :b } else { :a }
}

// A stretch along the bar, which includes `from` and leaves out `to`.
pub data Span { from: Mm, to: Mm }

pub fn Span.length(self) -> Mm { @to - @from }

pub fn Span.has(self, at: Mm) -> Bool { @from <= at < @to }

// How much of their length two spans share.
pub fn Span.overlap(self, other: Span) -> Mm { max(min(@to, other.to) - max(@from, other.from), 0) }

// The part of this span that's also in another, which it has to overlap.
pub fn Span.within(self, other: Span) -> Span {
  Span { from: max(@from, other.from), to: min(@to, other.to) }
}

// The stretch between two distances that are measured inward from one of this span's ends.
pub fn Span.measured_from(self, end: End, near: Mm, far: Mm) -> Span {
  match end {
    :a => Span { from: @from + near, to: @from + far }
    :b => Span { from: @to - far, to: @to - near }
  }
}

// Writes a size as a machinist would, with no zeros after its last decimal.
pub fn mm(size: Mm) -> Text {
  written = size.text()
  written.strip_suffix(".00") else written.strip_suffix("0") else written
}

expect [mm(20), mm(12.5), mm(0.05), mm(100), mm(0)] == ["20", "12.5", "0.05", "100", "0"]
expect Span { from: 10, to: 50 }.measured_from(:a, 5, 8) == Span { from: 15, to: 18 }
expect Span { from: 10, to: 50 }.measured_from(:b, 5, 8) == Span { from: 42, to: 45 }
expect Span { from: 0, to: 10 }.overlap(Span { from: 7, to: 30 }) == 3
expect Span { from: 0, to: 10 }.overlap(Span { from: 12, to: 30 }) == 0

test "every size that can be typed is written exactly" {
  for hundredths in 0..=200_000 {
    size = Mm.units(hundredths)
    expect Mm.read(mm(size)) == size
  }
}
