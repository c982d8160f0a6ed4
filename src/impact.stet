// Finds what a bolt's last link hits. A grounded point can be up to a step under a slope, so the
// link may go through one object to reach a point of another, which the picture doesn't show there.
part proofs/impact

import ./grid { Point }
import ./skyline { Object, Skyline }

// A place along a step, `part / whole` of the way from its start.
data Share { part: Size, whole: Size } where 0 < whole and part <= whole

const step_end = Share { part: 1, whole: 1 }

fn Share.is_before(self, other: Share) -> Bool {
  i128(@part) * other.whole < i128(other.part) * @whole
}

// Says whether a line of an outline runs above or below the whole of a step.
fn spans(left: Point, right: Point, from: Point, to: Point) -> Bool {
  left.x < right.x and left.x <= min(from.x, to.x) and max(from.x, to.x) <= right.x
}

// Returns how far a point is above a line, times the line's width.
fn clearance(left: Point, right: Point, point: Point) -> Int {
  (point.y - left.y) * (right.x - left.x) - (right.y - left.y) * (point.x - left.x)
}

spec fn dips_under(left: Point, right: Point, from: Point, to: Point, place: Share) -> Bool {
  spans(left, right, from, to)
    and clearance(left, right, from) * (place.whole - place.part)
        + clearance(left, right, to) * place.part
      < 0
}

// Says whether a place along a step is under one of the object's lines, and not just on it.
spec fn is_inside(object: Object, from: Point, to: Point, place: Share) -> Bool {
  any corner in 1..object.outline.size {
    dips_under(object.outline[corner - 1], object.outline[corner], from, to, place)
  }
}

// Returns where a step from above a line goes through it, or the step's end if it doesn't.
fn crossing(left: Point, right: Point, from: Point, to: Point) -> Share {
  require not spans(left, right, from, to) or clearance(left, right, from) > 0
  claim every place: Share {
    dips_under(left, right, from, to, place) == result.is_before(place)
  }

  (above, below) = (clearance(left, right, from), -clearance(left, right, to))
  if not spans(left, right, from, to) or below <= 0 { return step_end }
  Share { part: above, whole: above + below }
}

// Returns where a step from outside the object goes into it, or the step's end if it doesn't.
fn entry(object: Object, from: Point, to: Point) -> Share {
  require not object.covers(from)
  claim every place: Share {
    is_inside(object, from, to, place) == result.is_before(place)
  }

  var first = step_end
  for corner in 1..object.outline.size {
    invariant every place: Share {
      first.is_before(place) == any earlier in 1..corner {
        dips_under(object.outline[earlier - 1], object.outline[earlier], from, to, place)
      }
    }

    through = crossing(object.outline[corner - 1], object.outline[corner], from, to)
    if through.is_before(first) { first = through }
  }

  first
}

// Returns the position of the object that a step from the open air meets first, or none if the step
// stays in the air.
pub fn first_met(skyline: Skyline, from: Point, to: Point) -> Size? {
  require from.is_next_to(to) and not skyline.is_grounded(from)
  spec objects = skyline.objects
  claim (result is not none) == skyline.is_grounded(to)
  claim if result is some(index) { index < objects.size and objects[index].covers(to) }

  // At no place along the step is it inside another object, and not yet inside this one.
  claim if result is some(index) {
    every other in objects {
      every place: Share {
        if is_inside(other, from, to, place) { is_inside(objects[index], from, to, place) }
      }
    }
  }

  // A step that only reaches the surface meets the point's owner.
  claim if not objects.any(other => is_inside(other, from, to, step_end)) {
    result == skyline.owner(to)
  }

  var met = try skyline.owner(to), first = step_end
  for index, object in skyline.objects {
    invariant met == skyline.owner(to) or is_inside(objects[met], from, to, step_end)
    invariant every place: Share {
      if first.is_before(place) { is_inside(objects[met], from, to, place) }
    }

    invariant every other in 0..index {
      every place: Share {
        if is_inside(objects[other], from, to, place) { first.is_before(place) }
      }
    }

    entered = entry(object, from, to)
    if entered.is_before(first) {
      proof keeps_order(entered, first)
      proof ends_inside(object, from, to)
      (met, first) = (index, entered)
    }
  }

  met
}
