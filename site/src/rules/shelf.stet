// The instruments that have been put aside to make room on the bench for others.
import json { Json }
import ./instrument { Instrument }
import ./presets { Preset }

pub type Shelf { pub readonly instruments: List<Instrument> = [] }

pub Shelf is Json

pub fn Shelf.new() -> Shelf { Shelf {} }

pub fn Shelf.can_reopen(self, design: Instrument) -> Bool {
  @instruments.has(design) or is_preset(design)
}

pub fn Shelf.put_aside(edit self, design: Instrument) {
  claim @instruments.has(design) or is_preset(design)
  claim @instruments
    == if old @can_reopen(design) { old @instruments } else { old @instruments + [design] }

  if not @can_reopen(design) { @instruments.push(design) }
}

// This goes by the instrument and not its position, which another tab may have changed.
pub fn Shelf.delete(edit self, design: Instrument) {
  claim not @instruments.has(design)
  claim @instruments == (old @instruments).filter(other => other != design)

  @instruments.retain(other => other != design)
}

fn is_preset(design: Instrument) -> Bool { Preset.all.any(preset => preset.build() == design) }

test "an instrument of her own is put aside once, and a preset never is" {
  var shelf = Shelf(), hers = Preset.twins.build()
  shelf.put_aside(hers)
  expect shelf.instruments == []
  hers.set_stiffness(0, 4)
  shelf.put_aside(hers)
  expect shelf.instruments == [hers]
  shelf.put_aside(hers)
  expect shelf.instruments == [hers]
}
