// Writes sound as a 16-bit stereo WAV file.

pub data Stereo { left: F64 = 0.0, right: F64 = 0.0 }

const bytes_per_pair = 4

// Each sample has to be from -1 to 1. Nothing is clipped, since that would be heard.
pub fn encode(sound: [Stereo], sample_rate: Int) -> List<u8> {
  // A player is told the rate and the layout. If either were wrong, every pitch would be too.
  claim result.le32(24) is some(rate) and rate == sample_rate
  claim result.le16(22) == 2 and result.le16(32) == 4 and result.le16(34) == 16

  // After the header come all the pairs, in order, and nothing else.
  claim result.size == 44 + 4 * sound.size
  claim result.le32(40) is some(size) and size == 4 * sound.size
  claim every at, pair in sound {
    result.le16(44 + 4 * at) == quantize(pair.left)
      and result.le16(46 + 4 * at) == quantize(pair.right)
  }

  data_bytes = sound.size * bytes_per_pair
  var out = List<u8>()
  out.extend("RIFF")
  out.put_le32(u32(36 + data_bytes))
  out.extend("WAVEfmt ")
  out.put_le32(16)  // The size of the next six fields.
  out.put_le16(1)   // Plain PCM.
  out.put_le16(2)   // Channels.
  out.put_le32(u32(sample_rate))
  out.put_le32(u32(sample_rate * bytes_per_pair))
  out.put_le16(bytes_per_pair)
  out.put_le16(16)  // Bits in a sample.
  out.extend("data")
  out.put_le32(u32(data_bytes))
  for pair in sound {
    out.put_le16(quantize(pair.left))
    out.put_le16(quantize(pair.right))
  }

  out
}

// Returns the sample in two's complement.
fn quantize(sample: F64) -> u16 {
  // It's the nearest that 16 bits can hold, so a loud sample never wraps around into a click.
  claim (F64(i16.wrap(result)) - sample * 32_767.0).abs() <= 0.501

  u16.wrap((sample * 32_767.0).round().to_int(-32_767, 32_767) else panic("a sample is too loud"))
}
