// A link carries a whole instrument after its #, so sharing one needs no server.
import codec
import json
import ./instrument { End, Instrument }
import ./layout { Point }
import ./parts { Part }
import ./phrase { Cue }
import ./shapes { Spot }

const longest = 8000

pub data Link { address: Text, leaves_out_phrase: Bool }

// `page` is the page's own address, which a browser always gives in ASCII.
pub fn to(page: Str, design: Instrument) -> Link {
  claim result.leaves_out_phrase
    == (design.phrase is not none and address_of(page, design).size > 8000)
  claim result.address
    == address_of(page, if result.leaves_out_phrase { design.without_phrase() } else { design })

  whole = address_of(page, design)
  if whole.size <= longest or design.phrase is none {
    return Link { address: whole, leaves_out_phrase: false }
  }

  Link { address: address_of(page, design.without_phrase()), leaves_out_phrase: true }
}

fn address_of(page: Str, design: Instrument) -> Text {
  "{page}#{codec.base64_url(json.encode(design))}"
}

// Reads what's after the #, and returns none if it's damaged.
pub fn decode(code: Str) -> Instrument? {
  bytes = try codec.from_base64_exact(code, codec.base64_url_safe)
  within_reach(try json.try_decode<Instrument>(try bytes.utf8()))
}

// An edited link can put a part, a pin or a touch where she couldn't have dragged it.
fn within_reach(design: Instrument) -> Instrument {
  var tidy = copy design
  for part in design.parts {
    tidy.put(layout.moved_to(part, Point { x: F64(part.x), y: F64(part.y) }))
  }

  for index, joint in design.joints {
    for end in End.all {
      place = joint.end(end)
      tidy.slide(index, end, spot_on(design.part_under(place), place.spot))
    }
  }

  if design.phrase is some(played) {
    cues = played.cues.value.map(cue => cue_on(design.part_under(cue.touch.place), cue))
    tidy.set_phrase(phrase.of(cues, played.length) else panic("a phrase has a touch"))
  }

  tidy
}

fn cue_on(part: Part, take cue: Cue) -> Cue {
  cue.touch.place.spot = spot_on(part, cue.touch.place.spot)
  cue.slides = cue.slides.map(((beat, x, y)) => {
    spot = spot_on(part, Spot { x, y })
    (beat, spot.x, spot.y)
  })

  cue
}

// Bringing in a spot that's on the rim already could round it to the next one.
fn spot_on(part: Part, spot: Spot) -> Spot {
  if layout.is_on(part, spot) { spot } else { layout.kept_on(part, spot) }
}
