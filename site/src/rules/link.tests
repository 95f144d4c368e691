import ./examples { blow, made_of, on, phrase_of, stroke }
import ./instrument { Joint, Place }
import ./layout { Point }
import ./parts { Part }
import ./phrase { Cue }
import ./presets { Preset }
import ./shapes { Kind, Spot }
import ./peaks

test "a link of 8,000 characters has its phrase, and a longer one has the design alone" {
  var design = Preset.gong_string.build()
  design.set_phrase(phrase_of(List.filled_by(30, i => blow(0, 50 * i)), 2000))
  room = 8000 - to("", design).address.size
  (fits, too_long) = (to("x".repeat(room), design), to("x".repeat(room + 1), design))
  expect fits.address.size == 8000 and not fits.leaves_out_phrase
  expect decode(fits.address[room + 1..]) == design
  expect too_long.leaves_out_phrase
  expect decode(too_long.address[room + 2..]) == Preset.gong_string.build()
}

fn opened(design: Instrument) -> Instrument {
  decode(to("", design).address[1..]) else panic("the link isn't damaged")
}

// The spot is used everywhere that one can be: at each end of a joint, and in a touch and a slide.
fn using(part: Part, spot: Spot) -> Instrument {
  other = Part((part.id + 1) % 6, :string)
  (here, there) = (Place { part: part.id, spot }, on(other.id, 0))
  joints = [Joint { from: here, to: there }, Joint { from: there, to: here }]
  var design = made_of([part, other], joints: joints), bowed = stroke(:bow, part.id, 0, 10)
  bowed.touch.place = here
  design.set_phrase(
    phrase_of([Cue { ..bowed, slides: [(5, spot.x, spot.y)] }, blow(other.id, 7)], 100)
  )
  design
}

test "any link opens with each part, pin and touch as near as she could have dragged it" (
  part: Part,
  spot: Spot,
) {
  design = opened(using(part, spot))
  landed = design.joints[0].from.spot
  dragged = layout.moved_to(part, Point { x: F64(part.x), y: F64(part.y) })
  expect design == using(dragged, landed)

  // Only a gong doesn't fill its square. Rounding can leave a spot 0.71 from where it should be.
  radius = F64(spot.x - 500).hypot(F64(spot.y - 500))
  if part.kind != :gong or radius <= 500.0 {
    expect landed == spot
  } else {
    expect F64(landed.x - 500).hypot(F64(landed.y - 500)).is_near(500.0, 0.71)
    expect F64(landed.x - spot.x).hypot(F64(landed.y - spot.y)) < radius - 500.0 + 0.71
  }
}

test "a link to whatever she has dragged opens as just that" (part: Part, to: (i16, i16)) {
  point = Point { x: F64(to.0), y: F64(to.1) }
  design = using(layout.moved_to(part, point), layout.nearest_spot(part, point))
  expect opened(design) == design
}

test "so does one with a pin dragged to any point of a gong's rim" {
  set_time_limit(120s)
  gong = Part(0, :gong)
  for step in 0..6284 {
    angle = F64(step) / 1000.0
    outside = Point { x: 500.0 + 200.0 * angle.cos(), y: 300.0 + 200.0 * angle.sin() }
    design = using(gong, layout.nearest_spot(gong, outside))
    expect opened(design) == design
  }
}

test "and one to any preset, or with a joint on any spot that the advice suggests" {
  for preset in Preset.all { expect opened(preset.build()) == preset.build() }
  for kind in Kind.all {
    for mode in 0..shapes.mode_count {
      for spot in peaks.of(kind, mode) {
        design = using(Part(0, kind), spot)
        expect opened(design) == design
      }
    }
  }
}
