// The bows and breaths that a player is holding, and what holds each one. A stroke is only kept
// under a pointer or a key that's down, so it can't outlast them.
import ../physics/hands { Stroke }
import ./instrument { Place }
import ./parts { PartId }
import ./shapes { Spot }

// Semitones above the C of the selected part's octave.
pub type Key = Int where 0 <= it <= 12

pub type Holder = keys | pointer(Int)

// - `keys`: those that are down, in the order that they were pressed. The last is the one that
//   sounds
// - `by_keys`: the one stroke that they all share
pub type Holds {
  pub readonly keys: List<Key> = [],
  pub readonly by_keys: Stroke? = none,
  pub readonly by_pointer: Map<Int, Stroke> = Map(),
}
  claim if @keys.is_empty() { @by_keys is none }

pub fn Holds.new() -> Holds {
  claim result.keys.is_empty() and result.by_pointer.is_empty()

  Holds {}
}

pub fn Holds.strokes(self) -> List<Stroke> {
  claim if @keys.is_empty() and @by_pointer.is_empty() { result.is_empty() }
  claim every stroke: Stroke {
    result.has(stroke) == (@by_keys == stroke or any _, it in @by_pointer { it == stroke })
  }

  var all = @by_pointer.values()
  if @by_keys is some(stroke) { all.push(stroke) }
  all
}

pub fn Holds.stroke_of(self, holder: Holder) -> Stroke? {
  match holder {
    :keys => @by_keys
    :pointer(id) => @by_pointer.get(id)
  }
}

pub fn Holds.press(edit self, pointer: Int, stroke: Stroke) {
  claim @by_pointer.get(pointer) == stroke and only_changes(pointer, old self, self)

  @by_pointer[pointer] = stroke
}

// A pointer that has been let go can't take hold again by moving, or wander on to another part.
pub fn Holds.slide(edit self, pointer: Int, spot: Spot) {
  claim @by_pointer.get(pointer)?.place.part == (old @by_pointer).get(pointer)?.place.part
  claim only_changes(pointer, old self, self)

  if edit @by_pointer.get(pointer) is some(stroke) { stroke.place.spot = spot }
}

pub fn Holds.lift(edit self, pointer: Int) {
  claim not @by_pointer.has(pointer) and only_changes(pointer, old self, self)

  _ = @by_pointer.swap_remove(pointer)
}

spec fn only_changes(pointer: Int, before: Holds, after: Holds) -> Bool {
  after.keys == before.keys and after.by_keys == before.by_keys and every other: Int {
    other == pointer or after.by_pointer.get(other) == before.by_pointer.get(other)
  }
}

// A key that's played with the mallet has no stroke.
pub fn Holds.press_key(edit self, key: Key, stroke: Stroke?) {
  claim @keys == old @keys + [key]
    and @by_keys == (if stroke is none { old @by_keys } else { stroke })
  claim identical(@by_pointer, old @by_pointer)

  @keys.push(key)
  if stroke is not none { @by_keys = stroke }
}

// Like a pointer's, the keys' stroke can't start by sliding, or wander on to another part.
pub fn Holds.slide_keys(edit self, place: Place) {
  claim @keys == old @keys and @by_keys?.place.part == (old @by_keys)?.place.part
  claim identical(@by_pointer, old @by_pointer)

  if edit @by_keys is some(stroke) and stroke.place.part == place.part { stroke.place = place }
}

pub fn Holds.release_key(edit self, key: Key) {
  claim every other: Key { @keys.has(other) == (other != key and old @keys.has(other)) }
  claim @keys.is_empty() or @by_keys == old @by_keys
  claim identical(@by_pointer, old @by_pointer)

  @keys.retain(other => other != key)
  if @keys.is_empty() { @by_keys = none }
}

pub fn Holds.release_keys(edit self) {
  claim @keys.is_empty() and identical(@by_pointer, old @by_pointer)

  (@keys, @by_keys) = ([], none)
}

// Lets go of a part that's being removed. The keys go too, since they leave the screen with the
// last part, and their release would never be heard.
pub fn Holds.forget(edit self, part: PartId) {
  claim @keys.is_empty()
  claim every pointer: Int {
    @by_pointer.get(pointer)
      == if (old @by_pointer).get(pointer) is some(stroke) and stroke.place.part != part {
        some(stroke)
      } else {
        none
      }
  }

  @release_keys()
  @by_pointer.retain((_, stroke) => stroke.place.part != part)
}
