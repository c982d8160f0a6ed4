// Lemmas for `is_safe_to_watch`, about counting the flashes in a second.
part of timeline

// Within a second, a loop passes its join once at most.
proof fn moves_on(timeline: Timeline, from: Size, to: Size) {
  require 0 <= to - from < timeline.rate
  claim timeline.frame_at(to) == timeline.frame_at(from) + to - from
    or timeline.loop_frames is some(length)
      and timeline.frame_at(to) == timeline.frame_at(from) + to - from - length
}

spec fn has_flash_at(shots: [Shot], frame: Int) -> Bool {
  0 <= frame < shots.size and shots[frame].is_flash()
}

proof fn counts_four(shots: [Shot], from: Int, a: Int, b: Int, c: Int, d: Int) {
  require 0 <= from <= a < b < c < d
  require has_flash_at(shots, a), has_flash_at(shots, b)
  require has_flash_at(shots, c), has_flash_at(shots, d)
  claim shots[from..d + 1].count(shot => shot.is_flash()) >= 4

  // Each of these steps counts one.
  counts_flash(shots, from, a, b)
  counts_flash(shots, from, b, c)
  counts_flash(shots, from, c, d)
  counts_flash(shots, from, d, d + 1)
}

// The second begins with the flash in frame `a`, and the join comes before `b`, `c` or `d`.
proof fn counts_four_across_join(
  shots: [Shot],
  length: Size,
  rate: Rate,
  a: Size,
  b: Size,
  c: Size,
  d: Size,
) {
  require shots.size <= length, rate <= length, d + length - a < rate
  require a < b < c or (a < b and c < d) or b < c < d
  require has_flash_at(shots, a), has_flash_at(shots, b)
  require has_flash_at(shots, c), has_flash_at(shots, d)
  claim flashes_across_join(shots, length, rate, length - a) >= 4

  // Each step counts one flash, in the loop's ending (from `a`) or in its beginning (from 0).
  end = min(rate - (length - a), shots.size)
  counts_flash(shots, 0, d, end)
  if a < b < c {
    counts_flash(shots, a, a, b)
    counts_flash(shots, a, b, c)
    counts_flash(shots, a, c, shots.size)
  } else if a < b and c < d {
    counts_flash(shots, a, a, b)
    counts_flash(shots, a, b, shots.size)
    counts_flash(shots, 0, c, d)
  } else {
    counts_flash(shots, a, a, shots.size)
    counts_flash(shots, 0, b, c)
    counts_flash(shots, 0, c, d)
  }
}

proof fn counts_flash(shots: [Shot], from: Int, at: Int, end: Int) {
  require 0 <= from <= at < end <= shots.size and shots[at].is_flash()
  claim shots[from..end].count(shot => shot.is_flash())
    > shots[from..at].count(shot => shot.is_flash())
  decreases end

  if end > at + 1 { counts_flash(shots, from, at, end - 1) }
}
