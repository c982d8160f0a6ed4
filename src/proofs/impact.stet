// Lemmas about the places along a step.
part of impact

proof fn keeps_order(early: Share, late: Share) {
  require not late.is_before(early)
  claim every place: Share {
    if late.is_before(place) { early.is_before(place) }
  }
}

proof fn ends_inside(object: Object, from: Point, to: Point) {
  require is_inside(object, from, to, step_end)
  claim skyline.is_under(object.outline, to.x, to.y)
}
