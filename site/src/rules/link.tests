import ./examples { blow, phrase_of }
import ./presets { Preset }

test "a link of 8,000 characters has its phrase, and a longer one has the design alone" {
  var design = Preset.gong_string.build()
  design.set_phrase(phrase_of(List.filled_by(30, i => blow(0, 50 * i)), 2000))
  room = 8000 - to("", design).address.size
  (fits, too_long) = (to("x".repeat(room), design), to("x".repeat(room + 1), design))
  expect fits.address.size == 8000 and not fits.leaves_out_phrase
  expect decode(fits.address[room + 1..]) == design
  expect too_long.leaves_out_phrase
  expect decode(too_long.address[room + 2..]) == Preset.gong_string.build()
}
