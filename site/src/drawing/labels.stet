// Places the labels under a drawing so that none covers another.
import ../rules/shape { Ring, merged }
import ./frame { Box, Frame }

const plain_width = 74.0
const letter_width = 10.5

// `box` is where the ring is drawn, and `x` is the middle of its label.
pub data Label { ring: Ring, box: Box, x: F64 }

// The lines that a ring's label has for its threads.
pub fn thread_lines(ring: Ring) -> List<Text> {
  [ring.thread?.label(), ring.tapped.map(size => "tap {size.label()}")].filter_map(line => line)
}

fn Label.width(self) -> F64 {
  letters = thread_lines(@ring).map(line => line.char_count()).max() else 0
  max(plain_width, F64(letters) * letter_width)
}

// The labels run from left to right. If there's no room for them all, threads come first, and then
// the longest rings.
pub fn place_labels(rings: [Ring], frame: Frame, width: F64) -> List<Label> {
  var labels = merged(rings).map(ring => {
    box = frame.box(ring.span, ring.diameter)
    Label { ring, box, x: box.middle() }
  })

  labels.sort_by(label => (thread_lines(label.ring).is_empty(), -label.ring.span.length()))
  var needed = labels.sum(label => label.width())
  while needed > width and labels.pop() is some(dropped) { needed -= dropped.width() }

  labels.sort_with((a, b) => a.x < b.x)

  var least = 0.0
  for edit label in labels {
    label.x = max(label.x, least + label.width() / 2.0)
    least = label.x + label.width() / 2.0
  }

  var most = width
  for i in reverse 0..labels.size {
    labels[i].x = min(labels[i].x, most - labels[i].width() / 2.0)
    most = labels[i].x - labels[i].width() / 2.0
  }

  labels
}
