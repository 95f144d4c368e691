// The keys. Each plays the selected part where it was last touched, and transposes the whole
// instrument, so that what the parts share stays shared.
import ../rules/instrument { Place }
import ../rules/parts { Part }
import ../rules/shapes { Kind, Spot }
import ./engine
import ./playing
import ./workshop

// Semitones above the C of the selected part's octave.
pub type Key = Int where 0 <= it <= 12

pub const letters = ["A", "W", "S", "E", "D", "F", "T", "G", "Y", "H", "U", "J", "K"]

// The keys that are down, in the order that they were pressed. The last is the one that sounds.
pub var down: List<Key> = []

var last_touched: Place? = none

pub fn remember(place: Place) { @last_touched = place }

pub fn forget() { @last_touched = none }

// Spots where a part speaks well with any tool.
table usual_spot(kind: Kind) -> Spot {
  :string => Spot { x: 120 }
  :gong   => Spot { x: 120, y: 400 }
  :plate  => Spot { x: 300, y: 400 }
  :tube   => Spot { x: 0 }
}

fn place_on(part: Part) -> Place {
  if @last_touched is some(place) and place.part == part.id { return place }
  Place { part: part.id, spot: usual_spot(part.kind) }
}

pub fn note_of(key: Key, part: Part) -> Size { part.note / 12 * 12 + key }

pub fn press(key: Key) {
  part = workshop.selected_part else return
  if @down.has(key) { return }
  @down.push(key)
  transpose_to(key)
  playing.press(:keys, place_on(part))
}

pub fn release(key: Key) {
  @down.retain(other => other != key)
  if @down.last() is some(earlier) {
    // A bow or a breath goes back to the key that's still down, but a struck note keeps its pitch.
    if playing.held.has(:keys) { transpose_to(earlier) }
  } else {
    playing.release(:keys)
  }
}

pub fn release_all() { @down = [] }

fn transpose_to(key: Key) {
  part = workshop.selected_part else return
  engine.transpose(100 * (note_of(key, part) - part.note))
}

// This goes by where a key is on the computer's keyboard, whatever its layout.
pub fn key_for(event: KeyEvent) -> Key? {
  Key.of(try letters.find_where(letter => event.code == "Key{letter}"))
}
