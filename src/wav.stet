// Stereo sound, and how it's saved as a 16-bit WAV file.

pub const frames_per_second = 44_100

// One sample for each ear. The scale doesn't matter, since `encode` sets the volume.
pub data Frame { left: F64 = 0.0, right: F64 = 0.0 }

const bytes_per_frame = 4
const loudest_sample = 29_000.0  // This is 1 dB below the most that 16 bits hold.

fn header(frame_count: Int) -> List<u8> {
  data_size = frame_count * bytes_per_frame
  var out = copy "RIFF".bytes
  out.put_le32(u32(36 + data_size))
  out.extend("WAVEfmt ")
  out.put_le32(16)  // the size of the format's fields, which follow
  out.put_le16(1)   // plain PCM
  out.put_le16(2)   // channels
  out.put_le32(frames_per_second)
  out.put_le32(frames_per_second * bytes_per_frame)
  out.put_le16(bytes_per_frame)
  out.put_le16(16)  // bits in a sample
  out.extend("data")
  out.put_le32(u32(data_size))
  out
}

// Scales both ears alike, so that the loudest moment just fits and nothing clips. Silence follows,
// until the file has `length` frames.
pub fn encode(frames: [Frame], length: Size) -> List<u8> {
  require frames.size <= length
  claim result.size == 44 + 4 * length

  var peak = 0.0
  for frame in frames { peak = max(peak, max(frame.left.abs(), frame.right.abs())) }
  gain = if peak > 0.0 { loudest_sample / peak } else { 0.0 }

  var out = header(length)
  out.reserve(length * bytes_per_frame)
  for frame in frames {
    for level in [frame.left, frame.right] {
      sample = (level * gain).round().to_int(-32_767, 32_767) else panic("a level isn't finite")
      out.put_le16(u16.wrap(sample))  // Wrapping gives the two's complement.
    }
  }

  out.grow_by((length - frames.size) * bytes_per_frame, 0)
  out
}
