// How long a passage's sound is, and how it's written as a WAV file.
import ./song { Tempo }

pub const sample_rate = 44_100
pub const longest_minutes = 5
const ring_out_seconds = 4

// A frame has a sample of 16 bits for each ear.
const frame_bytes = 4
const full_scale = 32_767.0

// The loudest that a sample may be, out of 1.
const ceiling = 0.98

pub fn most_beats(tempo: Tempo) -> Size {
  // That many last no more than five minutes, and one more would.
  claim result * 60 <= 300 * tempo < (result + 1) * 60

  longest_minutes * tempo
}

// Each beat is timed from the start, and not from the one before, so the rounding never adds up.
pub fn frame_of(beat: Size, tempo: Tempo) -> Int {
  claim 2 * (result * tempo - beat * 60 * 44_100).abs() <= tempo

  (beat * 60 * sample_rate + tempo / 2) / tempo
}

pub fn frame_count(beat_count: Size, tempo: Tempo) -> Int {
  claim result == frame_of(beat_count, tempo) + 4 * 44_100

  frame_of(beat_count, tempo) + ring_out_seconds * sample_rate
}

pub fn header(frames: Int) -> List<u8> {
  (plain_samples, ears, bits): (u16, u16, u16) = (1, 2, 16)
  var bytes = List<u8>()
  bytes.extend("RIFF")
  bytes.put_le32(u32(36 + frames * frame_bytes))
  bytes.extend("WAVEfmt ")
  bytes.put_le32(16)
  bytes.put_le16(plain_samples)
  bytes.put_le16(ears)
  bytes.put_le32(sample_rate)
  bytes.put_le32(sample_rate * frame_bytes)
  bytes.put_le16(frame_bytes)
  bytes.put_le16(bits)
  bytes.extend("data")
  bytes.put_le32(u32(frames * frame_bytes))
  bytes
}

// Some of a sound's frames.
pub data Stereo { left: List<F32>, right: List<F32> }

pub fn Stereo.peak(self) -> F64 {
  var peak = 0.0
  for at, left in @left { peak = max(peak, F64(max(left.abs(), @right[at].abs()))) }
  peak
}

// `peak` is that of the whole sound, which is all turned down alike if it would clip.
pub fn Stereo.bytes(self, peak: F64) -> List<u8> {
  scale = full_scale * (if peak > ceiling { ceiling / peak } else { 1.0 })
  var bytes = List.filled(@left.size * frame_bytes, u8(0))
  for at, left in @left {
    bytes.store_le16(at * frame_bytes, sample_bits(F64(left) * scale))
    bytes.store_le16(at * frame_bytes + 2, sample_bits(F64(@right[at]) * scale))
  }

  bytes
}

fn sample_bits(level: F64) -> u16 {
  u16.wrap(level.round().to_int(-32_767, 32_767) else panic("no sample is louder than the peak"))
}
