import codec
import ../rules/examples { blow, phrase_of, stroke }
import ../rules/presets { Preset }
import ./measures { samples_in }

test "the header says 16-bit stereo at 32,000 samples a second, and how much there is" {
  file = of(Preset.gong_string.build(), phrase_of([blow(2, 0)], 600))

  // Python's wave module writes this for 96,000 such frames.
  expect codec.hex(file[..44])
    == "5249464624dc050057415645666d74201000000001000200007d000000f40100040010006461746100dc0500"
  expect file.size == 44 + 384_000
}

test "the file has what Play gives, to within rounding, and leaves out only silence" {
  design = each(Preset.gong_string, :chain).build()
  played =
    phrase_of([blow(0, 0, semitones: 3), stroke(:bow, 1, 20, 100), stroke(:breath, 2, 40, 70)], 100)
  saved = samples_in(of(design, played))
  var heard = Player(), block = List.filled(256, F32(0.0)), worst = 0.0
  _ = Orders { design, playback: :starting(played) }.carry_out(edit heard)
  for start in 0..saved.size + 6400 by 256 {
    heard.fill(edit block)
    for i, sample in block {
      worst = max(worst, (F64(sample) * 32_767.0 - F64(saved.get(start + i) else 0)).abs())
    }

    if start < saved.size - 6400 { expect not heard.is_at_rest() }
  }

  expect worst <= 0.5 and heard.is_at_rest()
}
