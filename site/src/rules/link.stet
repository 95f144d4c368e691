// A link carries a whole instrument after its #, so sharing one needs no server.
import codec
import json
import ./instrument { Instrument }

const longest = 8000

pub data Link { address: Text, leaves_out_phrase: Bool }

// `page` is the page's own address, which a browser always gives in ASCII.
pub fn to(page: Str, design: Instrument) -> Link {
  claim result.leaves_out_phrase
    == (design.phrase is not none and address_of(page, design).size > 8000)
  claim result.address
    == address_of(page, if result.leaves_out_phrase { design.without_phrase() } else { design })

  whole = address_of(page, design)
  if whole.size <= longest or design.phrase is none {
    return Link { address: whole, leaves_out_phrase: false }
  }

  Link { address: address_of(page, design.without_phrase()), leaves_out_phrase: true }
}

fn address_of(page: Str, design: Instrument) -> Text {
  "{page}#{codec.base64_url(json.encode(design))}"
}

// Reads what's after the #, and returns none if it's damaged.
pub fn decode(code: Str) -> Instrument? {
  bytes = try codec.from_base64_exact(code, codec.base64_url_safe)
  json.try_decode<Instrument>(try bytes.utf8())
}
