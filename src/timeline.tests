fn laid_out(rate: Rate, leaders: u16, paces: [Pace], loop_time: LoopTime? = none) -> Timeline {
  var timeline = Timeline.new(rate, leaders, loop_time)
  for pace in paces { timeline.add(pace) }
  timeline
}

expect [0, 19, 20, 580, 6500, 600_000].map(time => nearest_frame(time, 25))
  == [0, 0, 1, 15, 163, 15_000]

expect [24, 25, 30, 50, 60].map(rate => flash_length(rate)) == [5, 5, 6, 10, 12]

test "a cue's leading frames come just before its flash, and further flashes follow at once" {
  timeline = laid_out(25, 2, [Pace { at: 120, flashes: 2 }])
  expect timeline.timings == [Timing { first: 1, last: 12, flashes: [3, 8], thunder: 16 }]
  expect [0, 1, 2, 3, 7, 8, 12, 13].map(frame => timeline.shot(frame)) == [
    :quiet,
    :leader(0, 1),
    :leader(0, 2),
    :flash(0, true, 0),
    :flash(0, true, 4),
    :flash(0, false, 0),
    :flash(0, false, 4),
    :quiet,
  ]
}

test "the storm ends with its latest thunder, whichever cue has it" {
  expect laid_out(25, 4, [Pace { at: 580, thunder: 10_000 }, Pace { at: 4000 }]).frame_count()
    == 340
}

test "a cue may begin at frame 0, or straight after another, but no sooner" {
  expect laid_out(25, 4, [Pace { at: 160 }, Pace { at: 520 }]).timings.map(cue => cue.first)
    == [0, 9]
  expect laid_out(25, 4, [Pace { at: 120 }]) fails :before_start
  expect laid_out(25, 4, [Pace { at: 160 }, Pace { at: each(480, 160) }]) fails :overlap
  expect laid_out(25, 4, [Pace { at: 9000 }, Pace { at: 1000 }]) fails :overlap
}

test "a fourth flash has to be a whole second after the first" {
  triple = Pace { at: 1000, flashes: 3 }
  expect laid_out(25, 4, [triple, Pace { at: 2000, flashes: 3 }]).timings[1].flashes == [50, 55, 60]
  expect laid_out(25, 4, [triple, Pace { at: 1960 }]) fails :fourth_flash

  // Here it's the cue's last flash that's one too many.
  expect laid_out(25, 0, [Pace { at: 0 }, Pace { at: 560, flashes: 3 }]) fails :fourth_flash
}

test "a loop has the frames that its length rounds to, whenever its thunder ends" {
  (rate, time, frames) =
    each((25, 3000, 75), (25, 4979, 124), (25, 4980, 125), (60, 600_000, 36_000))
  expect laid_out(rate, 4, [Pace { at: 1000, thunder: 10_000 }], time).frame_count() == frames
}

test "a loop shows the same again, and late thunder comes round as often as it takes" {
  paces = [Pace { at: 1500, thunder: 10_000 }, Pace { at: 2000, thunder: 1000 }]
  (once, looped) = (laid_out(30, 4, paces), laid_out(30, 4, paces, 3000))
  expect looped.timings == once.timings
  expect looped.timings.map(timing => looped.frame_at(timing.thunder)) == [75, 0]
  expect every frame in 0..90 { looped.shot(frame) == once.shot(frame) }
  expect every frame in 0..180 { looped.shot(frame + 90) == looped.shot(frame) }
}

test "a cue may end in a loop's last frame, but no light comes round" {
  expect laid_out(25, 4, [Pace { at: 4800 }], 5000).timings[0].last == 124
  expect laid_out(25, 4, [Pace { at: each(4840, 5000, 5160, 600_000) }], 5000) fails :past_loop
  expect laid_out(25, 4, [Pace { at: 4800, flashes: 2 }], 5000) fails :past_loop
  expect laid_out(25, 4, [Pace { at: 120 }], 5000) fails :before_start
}

test "a fourth flash has to be a whole second after the first across a loop's join too" {
  // The late flashes are in frames 100, 105 and 110, and the early ones 4, 9 and 14 after the join.
  (early, late) = each((3, 1), (1, 3), (2, 2))
  paces = [Pace { at: 160, flashes: early }, Pace { at: 4000, flashes: late }]
  fourth = 4 + 5 * (early - 1)
  shortest = 40 * (100 + 25 - fourth)
  expect laid_out(25, 4, paces, shortest).timings == laid_out(25, 4, paces).timings
  expect laid_out(25, 4, paces, shortest - 40) fails :fast_join
}

type Gap = Int where 0 <= it <= 1200
type FewLeaders = u16 where it <= 6

// No cue may overlap another or make a fourth flash in a second, and no other may be refused. The
// model works from the frames' numbers alone, so that it can't share a slip with Timeline.
test "cues are refused just when they clash, and otherwise flash when they're told to" (
  cues: List<(Gap, FlashCount, Delay)>,
  leaders: FewLeaders,
) {
  (rate, length) = each((24, 5), (25, 5), (30, 6), (50, 10), (60, 12))
  var timeline = Timeline.new(rate, leaders), at = 0, last = -1, flashes = List<Int>()
  for (gap, count, thunder) in cues.first_items(12) {
    flash = (2 * (at + gap) * rate + 1000) / 2000
    all = flashes + List.filled_by(count, repeat => flash + repeat * length)
    is_too_fast = any index in 3..all.size { all[index] - all[index - 3] < rate }
    var longer = copy timeline
    pace = Pace { at: at + gap, flashes: count, thunder }
    at += gap
    if flash - leaders <= last or is_too_fast {
      expect longer.add(pace) fails _
      continue
    }

    timeline.add(pace)
    flashes = all
    last = flash + count * length - 1
  }

  frames = List.filled_by(timeline.frame_count(), frame => frame)
  expect frames.filter(frame => timeline.shot(frame).is_flash()) == flashes
  expect timeline.timings.flat_map(timing => timing.flashes.map(frame => Int(frame))) == flashes
  expect frames.filter(frame => timeline.shot(frame) != :quiet) == frames.filter(frame => {
    timeline.timings.any(timing => timing.first <= frame <= timing.last)
  })
}

// It tries every length that ends near the last cue, where the join matters, and plays it twice.
test "a loop is refused just when its light runs over, or it flashes too fast as it repeats" (
  early: List<(Gap, FlashCount)>,
  late: List<(Gap, FlashCount)>,
) {
  rate = each(24, 25, 30, 50, 60)
  var once = Timeline.new(rate, 0), paces = List<Pace>(), at = 0
  for (from, cues) in [(0, early), (3300, late)] {
    at = from
    for (gap, flashes) in cues.first_items(3) {
      at += gap / 2
      var longer = copy once
      longer.add(Pace { at, flashes }) catch _ { continue }
      once = longer
      paces.push(Pace { at, flashes })
    }
  }

  flashes = once.timings.flat_map(timing => timing.flashes.map(frame => Int(frame)))
  for length in (at - 200) * rate / 1000..(at + 1400) * rate / 1000 {
    time = 1000 * length / rate
    twice = flashes + flashes.map(frame => frame + length)
    if once.timings.any(timing => timing.last >= length) {
      expect laid_out(rate, 0, paces, time) fails :past_loop | :fast_join
    } else if any index in 3..twice.size { twice[index] - twice[index - 3] < rate } {
      expect laid_out(rate, 0, paces, time) fails :fast_join
    } else {
      looped = laid_out(rate, 0, paces, time)
      frames = List.filled_by(2 * length, frame => frame)
      expect looped.timings == once.timings and looped.frame_count() == length
      expect frames.filter(frame => looped.shot(frame).is_flash()) == twice
    }
  }
}
