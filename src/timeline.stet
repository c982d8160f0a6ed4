// Lays a storm's cues out in frames, and keeps its flashes safe to watch. `is_safe_to_watch` says
// exactly what that means.
part proofs/timeline

// Frames in a second.
pub type Rate = Int where it is 24 | 25 | 30 | 50 | 60, "has to be 24, 25, 30, 50 or 60"

// Times are in thousandths of a second.
pub type Time = Int where 0 <= it <= 600_000
pub type Delay = Int where 0 <= it <= 10_000

// Even the shortest loop holds a whole thunder.
pub type LoopTime = Int where 3000 <= it <= 600_000

pub type FlashCount = Int where 1 <= it <= 3

pub const thunder_seconds = 3

// Faster flashing than this can cause seizures.
const max_flashes_a_second = 3

// What a cue asks for.
pub data Pace { at: Time, flashes: FlashCount = 1, thunder: Delay = 500 }

// The frames that a cue got. `thunder` counts on past the end of a loop, so it keeps its delay.
pub data Timing { first: Size, last: Size, flashes: List<Size>, thunder: Size }

// What one frame shows. `cue` is a position on the sheet, and `age` is 0 in the flash itself, and
// then counts the frames of its fade.
pub type Shot = quiet | leader(cue: Size, number: u16) | flash(cue: Size, is_first: Bool, age: Size)

pub table Clash | message: Str {
  before_start  | "this cue's leading frames would begin before frame 0"
  overlap       | "this cue's frames have to begin after the previous cue's last"
  past_loop     | "this cue's frames run past the loop's last"
  fourth_flash  | "this makes four flashes within a second, and fast flashing can cause seizures"
  fast_join     | "as the loop repeats, this makes four flashes in a second, and risks seizures"
}

pub fn Shot.is_flash(self) -> Bool { self is :flash(_, _, 0) }

fn nearest_frame(time: Time, rate: Rate) -> Size {
  // It's at most half a frame late, and less than half a frame early.
  claim -500 < 1000 * result - time * rate <= 500

  (time * rate + 500) / 1000
}

// Returns how many frames a flash and its fade take.
pub fn flash_length(rate: Rate) -> Size {
  claim 0 <= 5 * result - rate < 5

  rate.ceil_div(5)
}

// Counts the flashes in the second that's a loop's last `tail` frames, and then its first ones.
fn flashes_across_join(shots: [Shot], length: Size, rate: Rate, tail: Size) -> Size {
  require tail < rate <= length

  ending = shots[min(length - tail, shots.size)..]
  beginning = shots.first_items(rate - tail)
  ending.count(shot => shot.is_flash()) + beginning.count(shot => shot.is_flash())
}

// `shots` ends with the last cue's light, and the quiet frames after it aren't kept.
pub type Timeline {
  pub readonly rate: Rate,
  pub readonly leaders: u16,
  pub readonly loop_frames: Size?,
  pub readonly timings: List<Timing>,
  shots: List<Shot>,
}
  // A loop holds a whole thunder, and all of its cues' light.
  claim if @loop_frames is some(length) { 3 * @rate <= length and @shots.size <= length }

  // No second has more than three flashes, wherever it begins.
  claim every end in 0..=@shots.size {
    @shots[max(end - @rate, 0)..end].count(shot => shot.is_flash()) <= 3
  }

  // Nor has a second that spans a loop's join.
  claim if @loop_frames is some(length) {
    every tail in 1..@rate { flashes_across_join(@shots, length, @rate, tail) <= 3 }
  }

// This is the promise to the audience, which the claims above are there to keep. Of any four
// flashes that are shown, the last is a second or more after the first, however often a loop has
// repeated by then.
pub proof fn is_safe_to_watch(timeline: Timeline, a: Size, b: Size, c: Size, d: Size) {
  require a < b < c < d
  require timeline.shot(a) is :flash(_, _, 0) and timeline.shot(b) is :flash(_, _, 0)
  require timeline.shot(c) is :flash(_, _, 0) and timeline.shot(d) is :flash(_, _, 0)
  claim d - a >= timeline.rate

  // Otherwise, one of the seconds that the timeline's claims limit would count all four.
  if d - a < timeline.rate {
    shots = timeline.shots
    first = timeline.frame_at(a)
    second = timeline.frame_at(b)
    third = timeline.frame_at(c)
    fourth = timeline.frame_at(d)
    moves_on(timeline, a, b)
    moves_on(timeline, a, c)
    moves_on(timeline, a, d)
    if first < fourth {
      counts_four(shots, max(fourth + 1 - timeline.rate, 0), first, second, third, fourth)
    } else if timeline.loop_frames is some(length) {
      counts_four_across_join(shots, length, timeline.rate, first, second, third, fourth)
    }
  }
}

pub fn Timeline.new(rate: Rate, leaders: u16, loop_time: LoopTime? = none) -> Timeline {
  claim (result.loop_frames is none) == (loop_time is none)
  claim if loop_time is some(time) and result.loop_frames is some(length) {
    -500 < 1000 * length - time * rate <= 500
  }

  loop_frames = loop_time.map(time => nearest_frame(time, rate))
  Timeline { rate, leaders, loop_frames, timings: [], shots: [] }
}

// Adds the next frame, unless the loop is full or it would be the fourth flash in a second.
fn Timeline.push(edit self, shot: Shot) {
  claim if succeeds { @shots == old @shots + [shot] }

  if @loop_frames == @shots.size { fail Clash.past_loop }

  recent = @shots.last_items(@rate - 1).count(earlier => earlier.is_flash())
  if shot.is_flash() and recent >= max_flashes_a_second { fail Clash.fourth_flash }

  // Near a loop's end, the frames that follow this one are already known: they're the first ones.
  if shot.is_flash() and @loop_frames is some(length) {
    for tail in length - @shots.size..@rate {
      nearby = flashes_across_join(@shots, length, @rate, tail)
      if nearby >= max_flashes_a_second { fail Clash.fast_join }
    }
  }

  @shots.push(shot)
}

// Adds the next cue. A refusal may leave some of its frames behind, and so ends the sheet.
pub fn Timeline.add(edit self, pace: Pace) {
  // Its frames come after all earlier ones, which stay as they were.
  claim if succeeds {
    @timings.size == old @timings.size + 1
      and (old @timings).is_prefix_of(@timings)
      and (old @shots).is_prefix_of(@shots)
  }

  // Each flash that was asked for is listed, and shown in the frame that's listed.
  claim if succeeds {
    @timings.last() is some(timing)
      and timing.first >= old @shots.size
      and timing.flashes.size == pace.flashes
      and every repeat, frame in timing.flashes {
        frame == nearest_frame(pace.at, @rate) + repeat * flash_length(@rate)
          and @shot(frame).is_flash()
      }
  }

  // No light comes round, and no cue changes a loop's length.
  claim @loop_frames == old @loop_frames
  claim if succeeds and @loop_frames is some(length) {
    @timings.last() is some(timing)
      and timing.last < length
      and every frame in timing.flashes { frame <= timing.last }
  }

  cue = @timings.size
  flash = nearest_frame(pace.at, @rate)
  first = Size.of(flash - @leaders) else fail Clash.before_start
  if first < @shots.size { fail Clash.overlap }

  while @shots.size < first { @push(:quiet) }
  for number in 1..=@leaders { @push(:leader(cue, number)) }
  var flashes = List<Size>()
  for repeat in 0..pace.flashes {
    invariant @shots.size == flash + repeat * flash_length(@rate) and flashes.size == repeat
    invariant every earlier, frame in flashes {
      frame == flash + earlier * flash_length(@rate)
        and frame < @shots.size
        and @shots[frame].is_flash()
    }

    flashes.push(@shots.size)
    spec earlier_shots = @shots
    for age in 0..flash_length(@rate) {
      invariant @shots.size == earlier_shots.size + age and earlier_shots.is_prefix_of(@shots)
      invariant age == 0 or @shots[earlier_shots.size].is_flash()

      @push(:flash(cue, repeat == 0, age))
    }
  }

  thunder = flash + nearest_frame(pace.thunder, @rate)
  @timings.push(Timing { first, last: @shots.size - 1, flashes, thunder })
}

// Unless it's a loop, the storm ends when all thunder has, and the last to end needn't be the last
// cue's.
pub fn Timeline.frame_count(self) -> Size {
  claim if @loop_frames is some(length) { result == length }
  claim if @loop_frames is none {
    every timing in @timings { timing.thunder + 3 * @rate <= result }
  }

  claim if @loop_frames is none {
    @timings.is_empty() or any timing in @timings { timing.thunder + 3 * @rate == result }
  }

  if @loop_frames is some(length) { return length }
  @timings.map(timing => timing.thunder + thunder_seconds * @rate).max() else 0
}

// Returns which of the storm's frames is playing, once so many have been played.
pub fn Timeline.frame_at(self, played: Size) -> Size {
  if @loop_frames is some(length) { played % length } else { played }
}

// Returns what's shown once so many frames have been played, through any number of repeats.
pub fn Timeline.shot(self, played: Size) -> Shot {
  frame = @frame_at(played)
  if frame < @shots.size { @shots[frame] } else { :quiet }
}
