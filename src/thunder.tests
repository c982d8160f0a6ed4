import ./channel { Node }
import ./grid { Point }

fn spark(x: grid.Coordinate = 4) -> Channel {
  var channel = Channel.new(Point { x: 4, y: 1 })
  expect channel.extend(Node { at: Point { x, y: 0 }, parent: 0 })
  channel
}

fn loudness(sound: [i32]) -> F64 { root_mean_square(sound.map(sample => F64(sample))) }

// High notes change more from one sample to the next, for their loudness.
fn sharpness(sound: [i32]) -> F64 {
  loudness(List.filled_by(sound.size - 1, at => sound[at + 1] - sound[at])) / loudness(sound)
}

// Returns the part between two times, in tenths of a second.
fn tenths(sound: [i32], from: Int, to: Int) -> [i32] { sound[from * 4800..to * 4800] }

test "thunder is a crack, and then a rumble that dies away over three seconds" {
  set_time_limit(120s)
  sound = samples(each(1..=4), spark(), each(0.0, 10.0))
  expect sound.size == 144_000
  (crack, rumble) = (tenths(sound, 0, 1), tenths(sound, 5, 10))
  expect loudness(crack) > 2.0 * loudness(rumble) and sharpness(crack) > 2.0 * sharpness(rumble)
  expect loudness(rumble) > loudness(tenths(sound, 15, 20)) > loudness(tenths(sound, 25, 30))

  // It's there from the first millisecond to the last tenth, and doesn't begin or end on a click.
  expect loudness(sound[..48]) > 1.0 and loudness(tenths(sound, 29, 30)) > 1.0
  expect sound[0] == 0 and sound[143_999] == 0
}

test "a longer delay is softer and duller, if only by a frame, and even for another bolt" {
  set_time_limit(120s)
  (near, far, other) = each((0.0, 0.017, 1), (9.983, 10.0, 1), (0.2, 0.5, 2), (3.0, 6.0, 3))
  (first, second) = (samples(1, spark(), near), samples(other, spark(), far))
  expect loudness(first) > loudness(second) and sharpness(first) > sharpness(second)
}

test "a bolt repeats its thunder, and another number or shape gives another" {
  set_time_limit(120s)
  sound = samples(1, spark(), 0.5)
  expect samples(1, spark(), 0.5) == sound
  expect samples(2, spark(), 0.5) != sound and samples(1, spark(5), 0.5) != sound
}
