// What a member fills in. A plan may be wrong in any way, since it's checked afterward.
import json { Json }
import ./measure { Allowance, Dimension, End, Mm }
import ./shape { Shape }
import ./thread { Thread }

pub table Material | label: Str {
  aluminum         | "Aluminum"
  brass            | "Brass"
  copper           | "Copper"
  steel            | "Mild steel"
  stainless        | "Stainless steel"
}

pub data Bar { material: Material, diameter: Dimension, length: Dimension, bore: Allowance = 0 }

pub fn Bar.shape(self) -> Shape {
  claim every at: Mm, diameter: Mm {
    result.has_metal(at, diameter) == (0 <= at < @length and @bore <= diameter < @diameter)
  }

  claim result.rings.all(ring => ring.thread is none and ring.tapped is none)

  Shape.bar(@length, @diameter, @bore)
}

// Each action is measured from its step's end of the bar, as that end stands when its turn comes.
// Only `face_to` is measured from the other end, since it gives the overall length that's left.
pub type Action =
  | grip(depth: Dimension, has_tailstock: Bool)
  | face(amount: Dimension)
  | turn(diameter: Dimension, length: Dimension)
  | groove(diameter: Dimension, offset: Allowance, width: Dimension)
  | drill(diameter: Dimension, depth: Dimension)
  | part_off(kept: Dimension)
  | thread(size: Thread, length: Dimension)
  | tap(size: Thread, length: Dimension)
  | face_to(length: Dimension)

// A step names its own end, so it means the same cut wherever it's moved to.
pub data Step { key id: Int, end: End, action: Action }

// One stretch of the finished part. They're listed from end A. `pitch` is that of an outside
// thread, and `bore` is the drilled size even if it's tapped.
pub data Section {
  length: Dimension,
  diameter: Dimension,
  bore: Allowance = 0,
  pitch: Dimension? = none,
  tapped: Thread? = none,
}

pub fn Section.thread(self) -> Thread? { Thread { diameter: @diameter, pitch: try @pitch } }

// The whole plan is checked and drawn at each change, which a far longer one would make too slow.
pub const most_rows = 60

pub data Plan {
  title: Text = "",
  member: Text = "",
  bar: Bar,
  steps: List<Step> = [],
  sections: List<Section> = [],
} where steps.size <= most_rows and sections.size <= most_rows

pub Plan is Json

// `to` is the index that the step has afterward.
pub fn Plan.move_step(edit self, from: Size, to: Size) {
  require from < @steps.size and to < @steps.size
  claim @steps.size == old @steps.size and @steps[to] == (old @steps)[from]

  // The other steps keep their order, and nothing else changes.
  claim @steps[..to] + @steps[to + 1..] == (old @steps)[..from] + (old @steps)[from + 1..]
  claim self == Plan { ..old self, steps: @steps }

  step = @steps.remove(from)
  @steps.insert(to, step)
}

// Ids only tell the steps apart, and those in a file may be anything, so this gives them new ones.
pub fn Plan.renumbered(self) -> Plan {
  claim result == Plan { ..self, steps: result.steps } and result.steps.size == @steps.size
  claim every i, step in @steps { result.steps[i] == Step { ..step, id: i + 1 } }

  Plan { ..self, steps: List.filled_by(@steps.size, i => Step { ..@steps[i], id: i + 1 }) }
}
