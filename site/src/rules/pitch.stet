// Notes, cents and hertz.

// MIDI's number for a note, from C2 to C6.
pub type Note = Int where lowest_note <= it <= highest_note
pub const lowest_note = 36
pub const highest_note = 84

// A cent is a hundredth of a semitone.
pub type FineTuning = Int where -most_cents <= it <= most_cents
pub const most_cents = 50

// A transposition of the whole instrument, as far as the keys can move it.
pub type Semitones = Int where -11 <= it <= 12

const note_names = ["C", "C♯", "D", "E♭", "E", "F", "F♯", "G", "A♭", "A", "B♭", "B"]

pub fn note_name(note: Size) -> Text { "{note_names[note % 12]}{note / 12 - 1}" }

pub fn signed_cents(cents: Int) -> Text {
  sign = if cents > 0 { "+" } else if cents < 0 { "−" } else { "" }
  "{sign}{cents.abs()}¢"
}

pub fn interval(cents: Int) -> F64 { (F64(cents) / 1200.0).exp2() }

// What a transposition multiplies every frequency by.
pub fn scale_for(semitones: Semitones) -> F64 { interval(100 * semitones) }

pub fn hertz(note: Note, cents: FineTuning) -> F64 { 440.0 * interval((note - 69) * 100 + cents) }

// How far `to` is above `from`.
pub fn cents_between(from: F64, to: F64) -> Int {
  (1200.0 * (to / from).log2()).round().to_int_clamped()
}

expect [36, 57, 61, 84].map(note => note_name(note)) == ["C2", "A3", "C♯4", "C6"]
expect hertz(57, 0) == 220.0 and hertz(60, 50).is_near(269.29, 0.01)
expect cents_between(220.0, 330.0) == 702 and cents_between(440.0, 220.0) == -1200
