// The two ways to give the size of a Face step. facing_proofs.stet shows that they cut alike.
import ./measure { Dimension }
import ./plan { Action }
import ./shape { Shape }

pub table Facing | label: Str {
  take_off       | "Take off"
  to_length      | "To length"
}

pub table facing_of(action: Action) -> Facing? {
  :face(_)    => :take_off
  :face_to(_) => :to_length
  else        => none
}

// The same cut on this shape, given the other way. There's none if that figure would be 0 or less.
pub fn switched(action: Action, shape: Shape) -> Action? {
  claim if result is some(other) {
    facing_of(other) is not none and facing_of(other) != facing_of(action)
  }

  claim if action is :face(size) | :face_to(size) and shape.span().length() <= 2000 {
    (result is not none) == (size < shape.span().length())
  }

  whole = shape.span().length()
  match action {
    :face(amount) => :face_to(try Dimension.of(whole - amount))
    :face_to(length) => :face(try Dimension.of(whole - length))
    else => none
  }
}

expect switched(:face(0.5), Shape.bar(30.5, 20, 0)) == :face_to(30)
expect switched(:face_to(60), Shape.bar(60.01, 20, 0)) == :face(0.01)
expect switched(:face(each(60, 61)), Shape.bar(60, 20, 0)) is none
expect switched(:face_to(each(60, 61)), Shape.bar(60, 20, 0)) is none
