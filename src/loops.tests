// Tests what --loop changes in a storm, by running the whole command.
import server/scenarios { read_file_bytes, run_command }
import ./commands {
  frame_path, market_tally, market_town, run_storm, save_storm, saved, saved_frame, saved_sound,
  small, storm_printout, village,
}
import ./main { with_tool }
import ./storm { thunder_all_at_once }

test "a loop prints its own length, and says that it's looped" with scenarios {
  set_time_limit(120s)
  with_tool(() => {
    cues = "at 2 bolt 3\nat 6.5 from 140,85 flashes 3 thunder 0.2 on Mill rod\n"
    timing = """
      bolt 3 on St Anne's: frames 46-54, flashes 50, thunder 63
      bolt 1 on Mill rod: frames 159-177, flashes 163 168 173, thunder 168
      188 frames at 25 a second, looped
      """
    strikes = market_tally([("St Anne's", [3]), ("Mill rod", [1])])
    expect run_storm(market_town, cues, "--grid 40 --loop 7.5 --size 160 --out show")
      == storm_printout(timing, strikes)
  })
}

test "a cue's line gives the frame that its thunder comes round to" with scenarios {
  set_time_limit(120s)
  with_tool(() => {
    cues = "at 1.5 thunder 10 on St Anne's\nat 2 thunder 1 bolt 1\n"
    timing = """
      bolt 3 on St Anne's: frames 41-50, flashes 45, thunder 75
      bolt 1 on Town hall rod: frames 56-65, flashes 60, thunder 0
      90 frames at 30 a second, looped
      """
    strikes = market_tally([("St Anne's", [3]), ("Town hall rod", [1])])
    expect run_storm(market_town, cues, "--grid 40 --loop 3 --fps 30")
      == storm_printout(timing, strikes)
  })
}

test "a loop's length is rounded as a cue's time is, and a cue may end in its last frame"
    with scenarios {
  set_time_limit(120s)
  with_tool(() => {
    cues = "at 1.5 flashes 2 bolt 2\nat 4.8 bolt 5\n"
    timing = """
      bolt 2 on Town hall rod: frames 34-47, flashes 38 43, thunder 51
      bolt 5 on Town hall: frames 116-124, flashes 120, thunder 8
      125 frames at 25 a second, looped
      """
    strikes = market_tally([("Town hall", [5]), ("Town hall rod", [2])])
    expect run_storm(market_town, cues, "--grid 40 --loop 4.98") == storm_printout(timing, strikes)
  })
}

test "a loop may go on long after its last thunder" with scenarios {
  set_time_limit(120s)
  with_tool(() => {
    cues = "at 1.25 thunder 2 bolt 4\n"
    timing = """
      bolt 4 on Town hall rod: frames 30-34, flashes 30, thunder 78
      14400 frames at 24 a second, looped
      """
    strikes = market_tally([("Town hall rod", [4])])
    expect run_storm(market_town, cues, "--grid 40 --loop 600 --fps 24 --leaders 0")
      == storm_printout(timing, strikes)
  })
}

// Returns what's heard in one pass, long after a sound began to be started afresh every `period`.
fn heard_repeating(sound: [i16], period: Size) -> List<Int> {
  var heard = List.filled(period, 0)
  for pass in sound.chunks(period) {
    for at, sample in pass { heard[at] += sample }
  }

  heard
}

test "a loop has the plain storm's pictures, and all of its thunder in every pass" with scenarios {
  set_time_limit(120s)
  (rate, length, frame_count) = each(
    (24, "3", 72),
    (25, "3.3", 83),
    (30, "5", 150),
    (50, "3", 150),
    (60, "3.01", 181),
    (24, "15", 360),
  )
  cues = "at 0.2 flashes 2 thunder 0 bolt 3\nat 1.5 thunder 10 bolt 1\nat 2.8 thunder 0.2 bolt 2"
  with_tool(() => {
    expect save_storm(cues, "--fps {rate} --loop {length}").exit_code == 0
    pictures = List.filled_by(frame_count, frame => saved_frame(frame))
    sound = saved_sound().map(sample => Int(sample))
    expect read_file_bytes(frame_path("out", frame_count)) is none

    expect run_command("village {small} --storm sheet --fps {rate} -o plain").exit_code == 0
    quiet = saved("plain/frame-00000.ppm")
    for frame, picture in pictures {
      expect picture == (read_file_bytes(frame_path("plain", frame)) else quiet)
    }

    expect sound == heard_repeating(saved_sound("plain"), frame_count * 48_000 / rate)
  })
}

test "loud thunder is turned down alike on both sides of the join" with scenarios {
  set_time_limit(120s)
  with_tool(() => {
    expect save_storm(thunder_all_at_once(), "--leaders 0 --loop 10.4").exit_code == 0
    sound = saved_sound().map(sample => Int(sample))
    expect save_storm(thunder_all_at_once(), "--leaders 0").exit_code == 0
    expect sound == heard_repeating(saved_sound(), 260 * 1920) and sound[0] != 0
  })
}
