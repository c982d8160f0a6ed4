// A cue sheet with its bolts grown, and what's printed, shown and heard of it.
import parallel
import ./bolt { Bolt }
import ./casting { Weather }
import ./frames
import ./picture { Stage }
import ./sheet { Sheet }
import ./skyline { Object }
import ./soundtrack
import ./tally { Tally }
import ./thunder
import ./timeline { Shot, Timeline, flash_length }

// There's a number and a bolt for each of the timeline's cues.
pub data Storm { timeline: Timeline, numbers: List<Int>, bolts: List<Bolt> }
  where numbers.size == timeline.timings.size and bolts.size == numbers.size

pub fn Storm.new(sheet: Sheet, weather: Weather) -> Storm {
  claim if succeeds {
    identical(result.timeline, sheet.timeline) and result.bolts.size == sheet.cues.size
  }

  // Each cue plays the bolt of its number, from its starting place, and that strikes what it named.
  claim if succeeds {
    every index, cue in sheet.cues {
      identical(result.bolts[index], weather.grow(cue.start, result.numbers[index]))
        and match cue.choice {
          :bolt(named) => result.numbers[index] == named
          :on(object) => result.bolts[index].struck == object
        }
    }
  }

  cues = sheet.cues
  numbers = casting.choose_numbers(cues, weather)
  bolts = parallel.filled_by(cues.size, cue => weather.grow(cues[cue].start, numbers[cue]))
  Storm { timeline: sheet.timeline, numbers, bolts }
}

// Returns a line for each cue, and the total.
pub fn Storm.timing_report(self, objects: [Object]) -> Text {
  var report = ""
  for cue, timing in @timeline.timings {
    flashes = timing.flashes.map(frame => "{frame}").join(" ")
    heard = @timeline.frame_at(timing.thunder)
    report.add("bolt {@numbers[cue]} on {objects[@bolts[cue].struck].name}: ")
    report.add("frames {timing.first}-{timing.last}, flashes {flashes}, thunder {heard}\n")
  }

  looped = if @timeline.loop_frames is none { "" } else { ", looped" }
  report + "{@timeline.frame_count()} frames at {@timeline.rate} a second{looped}\n"
}

// A bolt counts once, however often it flashes.
pub fn Storm.tally(self, object_count: Size) -> Tally {
  claim result.rows.size == object_count and result.rows.sum(row => row.size) == @numbers.size
  claim every cue, number in @numbers { result.rows[@bolts[cue].struck].has(number) }

  var strikes = Tally.new(object_count)
  for cue, number in @numbers { strikes.record(number, @bolts[cue].struck) }
  strikes
}

pub fn Storm.paint(self, shot: Shot, stage: Stage) -> List<u8> {
  match shot {
    :quiet => stage.paint(@bolts[0].channel, frames.quiet)
    :leader(cue, number) => {
      channel = @bolts[cue].channel
      stage.paint(channel, frames.leader(channel, number, @timeline.leaders, stage.view))
    }
    :flash(cue, is_first, age) => {
      channel = @bolts[cue].channel
      stage.paint(channel, frames.fading(channel, is_first, age, flash_length(@timeline.rate)))
    }
  }
}

// Returns the samples of all the thunder, which last exactly as long as the frames.
pub fn Storm.sound(self) -> List<i16> {
  claim result.size * @timeline.rate == @timeline.frame_count() * 48_000

  // Each thunder is three seconds long, and none comes round unless the storm is a loop.
  claim before soundtrack.mix_around(_, start, sound) {
    sound.size == 3 * 48_000
      and (@timeline.loop_frames is not none
        or (start + sound.size) * @timeline.rate <= @timeline.frame_count() * 48_000)
  }

  rate = @timeline.rate
  samples_per_frame = thunder.sample_rate / rate
  var track = List.filled(@timeline.frame_count() * samples_per_frame, i32(0))
  for cue, timing in @timeline.timings {
    delay = F64(timing.thunder - timing.flashes[0]) / F64(rate)
    sound = thunder.samples(@numbers[cue], @bolts[cue].channel, delay)
    start = @timeline.frame_at(timing.thunder) * samples_per_frame
    soundtrack.mix_around(edit track, start, sound)
  }

  soundtrack.fit(track)
}
