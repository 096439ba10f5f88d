// The size of a metric, right-handed thread, and the figures that follow from it.
import ./good_thread { root_of }
import ./measure { Dimension, Mm, mm }

pub data Thread { diameter: Dimension, pitch: Dimension }

pub fn Thread.label(self) -> Text { "M{mm(@diameter)} × {mm(@pitch)}" }

pub fn Thread.coarsest_pitch(self) -> Mm { quarter(@diameter) }

pub fn Thread.is_too_coarse(self) -> Bool { @pitch > @coarsest_pitch() }

// The diameter at the bottom of an outside thread, which is 1.25 pitches less, rounded down.
pub fn Thread.root(self) -> Mm {
  claim result.units == root_of(self)

  Mm.units(@diameter.units - (@pitch.units * 5).ceil_div(4))
}

// A tap takes a bore that's within a quarter of a pitch of this one.
pub fn Thread.best_bore(self) -> Mm { @diameter - @pitch }

pub fn Thread.narrowest_bore(self) -> Mm { @best_bore() - quarter(@pitch) }

pub fn Thread.widest_bore(self) -> Mm { @best_bore() + quarter(@pitch) }

fn quarter(size: Dimension) -> Mm { Mm.units(size.units / 4) }

// The ISO coarse series. It only fills in new fields, and no check goes by it.
const common_sizes: List<(Dimension, Dimension)> = [
  (2, 0.4), (2.5, 0.45), (3, 0.5), (4, 0.7), (5, 0.8), (6, 1), (8, 1.25), (10, 1.5), (12, 1.75),
  (14, 2), (16, 2), (18, 2.5), (20, 2.5), (24, 3), (30, 3.5), (36, 4),
]

const common = common_sizes.map(((diameter, pitch)) => Thread { diameter, pitch })

pub fn usual_pitch(diameter: Mm) -> Dimension { nearest(size => size.diameter - diameter).pitch }

pub fn usual_tap(bore: Mm) -> Thread { nearest(size => size.best_bore() - bore) }

fn nearest(miss: fn(Thread) -> Mm) -> Thread {
  common.min_by(size => miss(size).abs()) else panic("there are common sizes")
}

expect usual_pitch(12) == 1.75 and usual_tap(10.2) == Thread { diameter: 12, pitch: 1.75 }
expect Thread { diameter: 12, pitch: 1.75 }.label() == "M12 × 1.75"
expect Thread { diameter: 12, pitch: 1.75 }.root() == 9.81
expect Thread { diameter: 16, pitch: 2 }.root() == 13.5
expect Thread { diameter: 10, pitch: 1.5 }.narrowest_bore() == 8.13
expect Thread { diameter: 10, pitch: 1.5 }.widest_bore() == 8.87
