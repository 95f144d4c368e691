// The phrase as a sound file, from a player of its own that nobody hears.
import ../rules/instrument { Instrument }
import ../rules/parts { PartId }
import ../rules/phrase { Phrase }
import ./orders { Orders }
import ./player { Player }
import ./rotation { steps_per_second }

const channels = 2
const bytes_per_step = 2 * channels

// The file ends within one of these, which is 10 ms, of the instrument's coming to rest.
const steps_per_block = steps_per_second / 100

// One pass from silence, and all that rings on after it.
pub fn of(design: Instrument, played: Phrase, solo: PartId? = none) -> List<u8> {
  var unheard = Player(), sound = List<u8>()
  var block = List.filled(channels * steps_per_block, F32(0.0))
  _ = Orders { design, playback: :starting(played), solo }.carry_out(edit unheard)
  while not unheard.is_at_rest() {
    unheard.fill(edit block)
    for sample in block { sound.put_le16(u16.wrap(in_16_bits(sample))) }
  }

  header(sound.size) + sound
}

fn in_16_bits(sample: F32) -> Int {
  (F64(sample) * 32_767.0).round().to_int() else panic("the mix is from -1 to 1")
}

fn header(sound_size: Size) -> List<u8> {
  var bytes = List<u8>()
  bytes.extend("RIFF")
  bytes.put_le32(u32(36 + sound_size))
  bytes.extend("WAVEfmt ")

  // The size of the format, and the code for plain whole numbers.
  bytes.put_le32(16)
  bytes.put_le16(1)
  bytes.put_le16(channels)
  bytes.put_le32(steps_per_second)
  bytes.put_le32(steps_per_second * bytes_per_step)
  bytes.put_le16(bytes_per_step)
  bytes.put_le16(16)
  bytes.extend("data")
  bytes.put_le32(u32(sound_size))
  bytes
}
