// The keys. Each plays the selected part where it was last touched, and transposes the whole
// instrument, so that what the parts share stays shared.
import ../rules/holds { Key }
import ../rules/instrument { Place }
import ../rules/parts { Part }
import ../rules/shapes { Kind, Spot }
import ./engine
import ./playing
import ./recording { Stamp }
import ./selection
import ./workshop

pub const letters = ["A", "W", "S", "E", "D", "F", "T", "G", "Y", "H", "U", "J", "K"]

var last_touched: Place? = none

pub fn remember(place: Place) { @last_touched = place }

// Chooses where the keys play, and takes along a stroke that they're holding on that part.
pub fn move_to(place: Place) {
  remember(place)
  playing.slide_keys(place)
}

pub fn forget() { @last_touched = none }

// Spots where a part speaks well with any tool.
pub table usual_spot(kind: Kind) -> Spot {
  :string => Spot { x: 120 }
  :gong   => Spot { x: 120, y: 400 }
  :plate  => Spot { x: 300, y: 400 }
  :tube   => Spot { x: 0 }
}

pub fn place_on(part: Part) -> Place {
  if @last_touched is some(place) and place.part == part.id { return place }
  Place { part: part.id, spot: usual_spot(part.kind) }
}

pub fn note_of(key: Key, part: Part) -> Size { part.note / 12 * 12 + key }

pub fn press(key: Key, at: Stamp) {
  part = selection.part else return
  if playing.holds.keys.has(key) { return }
  transpose_to(key, part)
  playing.press_key(key, place_on(part), at)
}

pub fn release(key: Key, at: Stamp) {
  was_down = playing.holds.keys.has(key)
  playing.release_key(key, at)

  // On some layouts a shortcut is on a note's key, and its release mustn't change the pitch.
  if not was_down { return }

  // A bow or a breath goes back to the key that's still down, but a struck note keeps its pitch.
  if playing.holds.by_keys is some(stroke) and playing.holds.keys.last() is some(earlier) {
    before = copy engine.transposition
    transpose_to(earlier, workshop.design.part_under(stroke.place))
    if engine.transposition != before { recording.take_down(:keys, stroke, at) }
  }
}

fn transpose_to(key: Key, part: Part) { engine.transpose(note_of(key, part) - part.note) }

// This goes by where a key is on the computer's keyboard, whatever its layout.
pub fn key_for(event: KeyEvent) -> Key? {
  Key.of(try letters.find_where(letter => event.code == "Key{letter}"))
}
