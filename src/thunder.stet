// Makes the sound of one bolt: a crack, and then a rumble that rolls and dies away.
import math { pi, tau }
import random { Rng }
import ./channel { Channel }
import ./grid
import ./timeline { thunder_seconds }

pub const sample_rate = 48_000
pub const length = thunder_seconds * sample_rate

// The root mean square of a thunder that has no delay. It leaves room for the crack's peaks.
const near_loudness = 1600.0

// The rumble swells to a new level this many times a second.
const rolls_per_second = 7

// The same bolt always sounds the same, wherever it's cued.
fn generator(number: Int, channel: Channel) -> Rng {
  var shape: u64 = 0
  for node in channel.nodes {
    shape = shape *% 1_000_000_007 +% u64(node.at.y * (grid.max_steps + 1) + node.at.x)
  }

  random.stream(shape, number)
}

fn root_mean_square(values: [F64]) -> F64 {
  (values.sum(value => value * value) / F64(values.size)).sqrt()
}

// Returns how far a low-pass filter moves toward each new sample.
fn smoothing(hertz: F64) -> F64 { 1.0 - (-tau * hertz / F64(sample_rate)).exp() }

// Returns noise that has little above `hertz`, nor below what can be heard. Its loudness is 1.
fn noise_below(hertz: F64, edit rng: Rng) -> List<F64> {
  (fast, slow) = (smoothing(hertz), smoothing(30.0))
  var once = 0.0, twice = 0.0, drift = 0.0, noise = List<F64>()
  for _ in 0..length {
    once += fast * (2.0 * rng.float() - 1.0 - once)
    twice += fast * (once - twice)
    drift += slow * (twice - drift)
    noise.push(twice - drift)
  }

  loudness = root_mean_square(noise)
  noise.map(value => value / loudness)
}

// Returns the rumble's strength at a time, gliding from each of the levels to the next.
fn roll(levels: [F64], seconds: F64) -> F64 {
  place = seconds * F64(rolls_per_second)
  index = place.to_int(0, levels.size - 2) else panic("there's a level past the end")
  share = 0.5 - 0.5 * (pi * (place - F64(index))).cos()
  levels[index] + (levels[index + 1] - levels[index]) * share
}

// `delay` is in seconds. It stands for distance, which takes away loudness, and high notes most.
pub fn samples(number: Int, channel: Channel, delay: F64) -> List<i32> {
  claim result.size == length

  var rng = generator(number, channel)
  levels = List.filled_by(thunder_seconds * rolls_per_second + 1, _ => 0.55 + 0.45 * rng.float())
  crack = noise_below(6000.0 / (1.0 + delay), edit rng)
  rumble = noise_below(220.0 / (1.0 + 0.15 * delay), edit rng)
  wave = List.filled_by(length, at => {
    seconds = F64(at) / F64(sample_rate)

    // It rises in a millisecond and falls in the last third of a second, so neither end clicks.
    ends = min(min(1000.0 * seconds, 3.0 * (F64(thunder_seconds) - seconds)), 1.0)
    rumbling = roll(levels, seconds) * min(10.0 * seconds, 1.0) * (-0.9 * seconds).exp()
    ends * (2.0 * (-9.0 * seconds).exp() * crack[at] + rumbling * rumble[at])
  })

  // The loudness is set last, so that it depends on the delay and not on the luck of the noise.
  gain = near_loudness / (1.0 + 0.4 * delay) / root_mean_square(wave)
  wave.map(value => i32((gain * value).round().to_int() else panic("the noise isn't silent")))
}
