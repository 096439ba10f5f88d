// Places the labels under a drawing so that none covers another.
import ../rules/shape { Ring, merged }
import ./frame { Box, Frame }

pub const label_width = 74.0

// `box` is where the ring is drawn, and `x` is the middle of its label.
pub data Label { ring: Ring, box: Box, x: F64 }

// The labels run from left to right. If there's no room for them all, the shortest rings get none.
pub fn place_labels(rings: [Ring], frame: Frame, width: F64) -> List<Label> {
  var labels = merged(rings).map(ring => {
    box = frame.box(ring.span, ring.diameter)
    Label { ring, box, x: box.middle() }
  })

  labels.sort_by(label => -label.ring.span.length())
  labels.truncate((width / label_width).floor().to_int_clamped(0, labels.size))
  labels.sort_with((a, b) => a.x < b.x)

  var least = label_width / 2.0
  for edit label in labels {
    label.x = max(label.x, least)
    least = label.x + label_width
  }

  var most = width - label_width / 2.0
  for i in reverse 0..labels.size {
    labels[i].x = min(labels[i].x, most)
    most = labels[i].x - label_width
  }

  labels
}
