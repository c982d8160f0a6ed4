// Mixes sounds into one track, and writes it as a WAV file.
import ./thunder { sample_rate }

// This is a decibel below the most that 16 bits hold, since playback can overshoot between samples.
const ceiling = 29_204

// The track's samples are wider than the file's, so that no sum is cut short.
pub fn mix(edit track: [i32], start: Size, sound: [i32]) {
  require start + sound.size <= track.size
  claim every at in 0..track.size {
    track[at]
      == (old track)[at] + if start <= at < start + sound.size { sound[at - start] } else { 0 }
  }

  for offset, sample in sound { track[start + offset] += sample }
}

// Mixes a sound into a track that repeats: what runs past the end carries on from the beginning.
pub fn mix_around(edit track: [i32], start: Size, sound: [i32]) {
  require start < track.size, sound.size <= track.size

  // Played on from `start` and through the join, the track has gained the whole sound and no more.
  claim every offset in 0..track.size {
    at = (start + offset) % track.size
    track[at] == (old track)[at] + if offset < sound.size { sound[offset] } else { 0 }
  }

  before_join = min(sound.size, track.size - start)
  mix(edit track, start, sound[..before_join])
  mix(edit track, 0, sound[before_join..])
}

// Turns the whole track down if it's too loud anywhere, which distorts nothing and keeps the
// sounds' balance. It's never turned up, or far thunder would be as loud as near.
pub fn fit(track: [i32]) -> List<i16> {
  claim result.size == track.size
  claim every sample in result { -32_767 < sample < 32_767 }
  claim every at, sample in track {
    if sample == 0 { result[at] == 0 }
  }

  claim if track.all(sample => -ceiling <= sample <= ceiling) {
    every at, sample in track { result[at] == sample }
  }

  var peak = ceiling
  for sample in track { peak = max(peak, Int(sample).abs()) }
  track.map(sample => i16(Int(sample) * ceiling / peak))
}

pub fn wav(samples: [i16]) -> List<u8> {
  data_size = u32(2 * samples.size)
  var file = copy "RIFF".bytes
  file.put_le32(36 + data_size)  // what follows
  file.extend("WAVEfmt ")
  file.put_le32(16)  // the format's size
  file.put_le16(1)   // PCM
  file.put_le16(1)   // channels
  file.put_le32(sample_rate)
  file.put_le32(2 * sample_rate)  // bytes a second
  file.put_le16(2)                // bytes a sample
  file.put_le16(16)               // bits a sample
  file.extend("data")
  file.put_le32(data_size)
  for sample in samples { file.put_le16(u16.wrap(sample)) }
  file
}
