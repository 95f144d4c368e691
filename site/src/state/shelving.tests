import codec
import json
import random
import test_tabs { BrowserTab, css, open_blank_tab, open_tab, role, wait }
import ../helpers {
  add_new, copied_code, link_to, listed, names, open_muted, open_preset, open_quiet, phrase_time,
  readings, record, saved_sound, sounding, touches,
}
import ../rules/examples { lone_tube }
import ../rules/instrument { Instrument }
import ../rules/parts { Part }
import ../rules/pitch { Note }
import ../rules/presets { Preset }

with test_tabs

// Each part's name and note.
fn bench(tab: BrowserTab) -> List<Text> { tab.texts(css(".tag b, .tag .note")) }

// What's on the bench after a reload, and what the Instruments menu then has beside the presets.
fn all_within_reach(tab: BrowserTab) -> List<List<Text>> {
  tab.reload()
  var found: List<List<Text>> = [bench(tab)]
  for title in listed(tab) {
    open_preset(tab, title)
    found.push(bench(tab))
  }

  found
}

test "her own instrument isn't lost when she tries one from the menu" {
  set_time_limit(120s)
  tab = open_tab("/")
  add_new(tab, "Plate")
  hers = bench(tab)
  open_preset(tab, "Tug of war")
  expect tab.is_visible("The last instrument is put aside, in the Instruments menu.")
  expect all_within_reach(tab).has(hers)
  tab.click("Instruments")

  // The bin beside it has no text.
  expect tab.texts(role(:menuitem))[6..] == ["Put aside 1: string, gong, tube, plate", ""]
}

test "nor when she undoes a friend's link, and redoes it" {
  set_time_limit(120s)
  tab = open_tab("/")
  add_new(tab, "Plate")
  hers = bench(tab)
  tab.visit(link_to(lone_tube(60)))
  tab.click("Undo")
  tab.click("Redo")
  expect names(tab) == ["Tube A"] and all_within_reach(tab).has(hers)
}

type Visit = preset | link | two_links | link_in_new_tab | preset_in_other_tab
type Sequel = nothing | change | undo_and_redo

// Each round makes an instrument of her own out of the last one, and then leaves it.
test "however she leaves her instruments for others, she can get every one back" {
  set_time_limit(300s)
  (sequel, tab) = (each(Sequel.all), open_tab("/"))
  var made = List<List<Text>>()
  for round, visit in Visit.all {
    tab.type("Pitch", "{70 + round}")
    made.push(bench(tab))
    other = leave_for_another(tab, visit)
    match sequel {
      :nothing => {}
      :change => other.type("Rings for", "33")
      :undo_and_redo => for button in ["Undo", "Redo"] { other.click(button) }
    }

    if visit is :link_in_new_tab | :preset_in_other_tab { other.close() }
    wait(100ms)
  }

  found = all_within_reach(tab)
  expect made.filter(hers => not found.has(hers)) == []
}

// Returns the tab that the other instrument is in.
fn leave_for_another(tab: BrowserTab, visit: Visit) -> BrowserTab {
  other = if visit is :link_in_new_tab | :preset_in_other_tab { open_blank_tab() } else { tab }
  match visit {
    :preset => open_preset(other, "Tug of war")
    :link | :link_in_new_tab => other.visit(link_to(lone_tube(60)))
    :two_links => for note in [61, 62] { other.visit(link_to(lone_tube(note))) }
    :preset_in_other_tab => {
      other.visit("/")
      open_preset(other, "Bell clarinet")
    }
  }

  other
}

fn expect_kept(tab: BrowserTab, file: [u8]) {
  wait(100ms)
  expect not sounding(tab).has(true) and phrase_time(tab) == "1.0 s" and touches(tab).size == 10
  expect saved_sound(tab) == file
  tab.click("Play")
  wait(50ms)
  expect sounding(tab)[0]
}

test "a phrase outlasts a reload, a link and being put aside, and sounds only on Play" {
  set_time_limit(180s)
  tab = open_muted()
  record(tab, "a s d f g h j k j h", 100ms)
  (file, code) = (saved_sound(tab), copied_code(tab))
  tab.reload()
  tab.click(role(:button, "Mute"))
  for button in ["Record", "Stop"] { tab.click(button) }
  expect tab.is_disabled("Undo")
  expect_kept(tab, file)

  open_preset(tab, "Tug of war")
  expect tab.is_disabled("Play") and touches(tab) == []
  open_preset(tab, "Put aside 1: string, gong, tube")
  expect_kept(tab, file)
  tab.close()

  friend = open_muted(browser: "friend")
  friend.visit("/#{code}")
  expect_kept(friend, file)
}

const question = "Your instrument can't be stored"

fn says_put_aside(tab: BrowserTab) -> Bool { tab.has_text(css("body"), "is put aside") }

// The first bench, with String A at +7¢ and a phrase of one blow.
fn open_hers_with_storage_full() -> BrowserTab {
  tab = open_quiet()
  tab.type("Fine tuning", "7")
  record(tab, "h", 1s)
  tab.set_storage_full(true)
  tab
}

fn has_hers(tab: BrowserTab) -> Bool {
  names(tab).size == 3 and readings(tab)[1] == "+7¢" and phrase_time(tab) == "1.0 s"
}

type Way = menu | link

// Either way, it has two strings.
fn open_another(tab: BrowserTab, way: Way) {
  string = `{"kind":"string","note":52,"ring":120,"x":360,"y":170,"id":`
  match way {
    :menu => open_preset(tab, "Tug of war")
    :link =>
      tab.visit("/#" + codec.base64_url(`{"joints":[],"parts":[` + "{string}0},{string}1}]}"))
  }
}

test "with the storage full she's asked first, and Keep mine changes nothing" {
  set_time_limit(120s)
  tab = open_hers_with_storage_full()
  open_another(tab, each(Way.all))
  expect tab.is_visible(question) and has_hers(tab)
  tab.click("Keep mine")
  expect has_hers(tab) and listed(tab) == [] and not says_put_aside(tab)
  expect tab.is_disabled("Redo")
  for _ in 0..2 { tab.click("Undo") }
  expect readings(tab)[1] == "0¢" and tab.is_disabled("Undo")
  for _ in 0..2 { tab.click("Redo") }
  tab.reload()
  expect has_hers(tab) and not tab.is_visible(question)
}

test "Open anyway goes ahead without calling hers put aside, and Undo brings it back" {
  set_time_limit(120s)
  tab = open_hers_with_storage_full()
  open_another(tab, each(Way.all))
  tab.click("Open anyway")
  expect names(tab) == ["String A", "String B"] and listed(tab) == [] and not says_put_aside(tab)
  tab.click("Undo")
  expect has_hers(tab)

  // Once there's room, it's put aside as usual.
  tab.set_storage_full(false)
  open_preset(tab, "Tug of war")
  expect says_put_aside(tab) and listed(tab) == ["Put aside 1: string, gong, tube"]
}

test "leaving an unchanged preset never asks, and nor does leaving one that's put aside already" {
  set_time_limit(120s)
  tab = open_quiet()
  tab.type("Fine tuning", "7")
  open_preset(tab, "Bell clarinet")
  tab.set_storage_full(true)
  open_preset(tab, "Put aside 1: string, gong, tube")
  expect readings(tab)[1] == "+7¢"
  open_another(tab, each(Way.all))
  expect names(tab) == ["String A", "String B"] and not tab.is_visible(question)
}

test "keeping hers stops no phrase, recording or solo, and changes no tool" {
  set_time_limit(120s)
  tab = open_hers_with_storage_full()
  for button in ["Solo", "Loop", "Play"] { tab.click(button) }
  open_preset(tab, "Bell clarinet")
  tab.press("escape")
  expect not tab.is_visible(question) and phrase_time(tab) == "0.0 of 1.0 s"
  expect tab.is_visible("Only String A is heard")
  expect tab.attribute("Mallet", "aria-pressed") == "true"

  tab.click("Record")
  tab.press("h")
  wait(2s)
  open_preset(tab, "Bell clarinet")
  tab.click("Keep mine")
  expect phrase_time(tab) == "2.0 of 30.0 s"
  open_preset(tab, "Bell clarinet")
  tab.click("Open anyway")
  tab.click("Undo")
  expect phrase_time(tab) == "2.0 s"
}

test "a key that's let go behind the question is let go" {
  tab = open_hers_with_storage_full()
  tab.key_down("h")
  open_preset(tab, "Tug of war")
  expect tab.is_visible(question) and tab.texts(css(".keys .down")) == ["H"]
  tab.key_up("h")
  expect tab.texts(css(".keys .down")) == []
}

test "a link that opens the page asks too, and a reload after Open anyway still brings hers" {
  tab = open_hers_with_storage_full()
  tab.close()
  fresh = open_blank_tab()
  fresh.set_storage_full(true)
  open_another(fresh, :link)
  fresh.click("Open anyway")
  expect names(fresh) == ["String A", "String B"]
  fresh.reload()
  expect has_hers(fresh)
}

test "a recording that another tab interrupts is offered back, if it can't be put aside" {
  tab = open_hers_with_storage_full()
  tab.click("Record")
  tab.press("h")
  wait(2s)
  tab.store(:local, "instrument", json.encode(Preset.twins.build()))
  wait(20s)
  expect names(tab).size == 2 and listed(tab) == [] and not says_put_aside(tab)
  tab.click("Bring it back")
  expect readings(tab)[1] == "+7¢" and phrase_time(tab) == "2.0 s"
}

test "after a save has failed, the menu still follows what another tab puts aside" {
  tab = open_quiet()
  if each(true, false) {
    tab.store(:local, "shelf", json.encode(Stored { instruments: [] }))
  }

  tab.type("Fine tuning", "7")
  tab.set_storage_full(true)
  open_preset(tab, "Tug of war")
  tab.click("Keep mine")
  tab.set_storage_full(false)
  tab.store(:local, "shelf", json.encode(Stored { instruments: [lone_tube(60)] }))
  open_preset(tab, "Tug of war")
  expect listed(tab) == ["Put aside 2: string, gong, tube", "Put aside 1: tube"]
}

fn open_with_three_aside() -> BrowserTab {
  tab = open_quiet()
  tab.store(:local, "shelf", json.encode(Stored { instruments: [60, 61, 62].map(lone_tube) }))
  tab
}

fn stored_notes(tab: BrowserTab) -> List<Int> { stored(tab).map(it => Int(it.parts[0].note)) }

test "the keyboard alone deletes one that's put aside, once she confirms, and the bench stays" {
  set_time_limit(120s)
  tab = open_with_three_aside()
  tab.type("Fine tuning", "7")
  for (answer, left) in [("Cancel", 3), ("Delete", 2)] {
    tab.press_in("Instruments", "enter")
    for key in ["end", "up", "up", "enter"] { tab.press(key) }
    expect tab.is_visible("Put aside 2: tube, with no phrase. This can't be undone.")
    if answer == "Delete" { tab.press("tab") }
    expect tab.is_focused(answer)
    tab.press("enter")
    expect listed(tab).size == left and tab.is_focused("Instruments")
  }

  expect stored_notes(tab) == [60, 62] and names(tab).size == 3 and readings(tab)[1] == "+7¢"
}

test "it's the one that she chose that's deleted, whatever another tab does meanwhile" {
  tab = open_with_three_aside()
  open_preset(tab, "Delete Put aside 2: tube")
  changed = Stored { instruments: [61, 62, 63].map(lone_tube) }
  tab.store(:local, "shelf", json.encode(changed), is_heard: each(true, false))
  tab.click("Delete")
  expect stored_notes(tab) == [62, 63]
}

test "one that's deleted while it's on the bench stays there, and is put aside again" {
  set_time_limit(120s)
  (tab, title) = (open_quiet(), "Put aside 1: string, gong, tube")
  tab.type("Fine tuning", "7")
  for item in ["Tug of war", title, "Delete {title}"] { open_preset(tab, item) }
  expect tab.is_visible("{title}, with no phrase. This can't be undone.")
  tab.click("Delete")
  expect listed(tab) == [] and readings(tab)[1] == "+7¢"
  open_preset(tab, "Tug of war")
  expect listed(tab) == [title]
}

test "one that the browser won't delete stays on the list" {
  tab = open_with_three_aside()
  tab.set_storage_full(true)
  open_preset(tab, "Delete Put aside 2: tube")
  tab.click("Delete")
  expect tab.is_visible("This browser wouldn't delete it.") and listed(tab).size == 3
}

data Stored { instruments: List<Instrument> }
Stored is json.Json

fn stored(tab: BrowserTab) -> List<Instrument> {
  json.decode<Stored>(tab.stored(:local, "shelf") else return []).instruments
}

fn title_of(position: Size, design: Instrument) -> Text {
  "Put aside {position + 1}: {design.parts.map(part => part.kind.name).join(", ")}"
}

type Step =
  | retune
  | open_preset
  | open_link
  | open_listed
  | delete_listed
  | fill_or_free
  | reload
  | other_tab_puts_aside
  | other_tab_interrupts_recording

// What should be on the bench and in the storage, leaving out phrases.
data Model {
  bench: Instrument = Preset.gong_string.build(),
  aside: List<Instrument> = [],
  is_full: Bool = false,
}

// She has just chosen another instrument.
fn Model.leave_for(edit self, tab: BrowserTab, opened: Instrument, would_keep: Bool) {
  is_at_risk = not @aside.has(@bench) and not Preset.all.any(it => it.build() == @bench)
  expect tab.is_visible(question) == (is_at_risk and @is_full)
  if is_at_risk and @is_full {
    tab.click(if would_keep { "Keep mine" } else { "Open anyway" })
    if would_keep { return }
  } else if is_at_risk {
    @aside.push(@bench)
  }

  @bench = opened
}

// No earlier step has used `note`, or the one below it.
fn Model.take_step(edit self, tab: BrowserTab, step: Step, note: Note, edit rng: random.Rng) {
  would_keep = rng.below(2) == 0
  match step {
    :retune => {
      tab.type("Pitch", "{note}")
      @bench.put(Part { ..@bench.parts[0], note })
    }
    :open_preset => {
      open_preset(tab, "Tug of war")
      @leave_for(tab, Preset.twins.build(), would_keep)
    }
    :open_link => {
      tab.visit(link_to(lone_tube(note)))
      @leave_for(tab, lone_tube(note), would_keep)
    }
    :open_listed => if not @aside.is_empty() {
      position = rng.below(@aside.size)
      opened = copy @aside[position]
      open_preset(tab, title_of(position, opened))
      @leave_for(tab, opened, would_keep)
    }
    :delete_listed => if not @aside.is_empty() and not @is_full {
      position = rng.below(@aside.size)
      open_preset(tab, "Delete {title_of(position, @aside[position])}")
      tab.click(if would_keep { "Cancel" } else { "Delete" })
      if not would_keep { _ = @aside.remove(position) }
    }
    :fill_or_free => {
      @is_full = not @is_full
      tab.set_storage_full(@is_full)
    }
    :reload => {
      tab.reload()
      tab.set_frame_rate(1)
      text = tab.stored(:local, "instrument") else json.encode(Preset.gong_string.build())
      @bench = json.decode<Instrument>(text).without_phrase()
    }
    :other_tab_puts_aside => if not @is_full {
      @aside.push(lone_tube(note))
      tab.store(:local, "shelf", json.encode(Stored {
        instruments: stored(tab) + [lone_tube(note)],
      }))
    }
    :other_tab_interrupts_recording => if not @is_full {
      @take_step(tab, :retune, note, edit rng)
      tab.click("Record")
      tab.press("h")
      tab.store(:local, "instrument", json.encode(lone_tube(note - 1)))
      @aside.push(@bench)
      @bench = lone_tube(note - 1)
    }
  }
}

test "whatever she does, and however the storage fills, what's called put aside is stored" {
  set_time_limit(180s)
  var rng = random.new(each(0..4)), model = Model {}
  tab = open_quiet()
  var steps = Step.all[..] + Step.all + [Step.fill_or_free, :retune, :open_preset, :open_link]
  rng.shuffle(edit steps)
  for i, step in steps {
    before = model.aside.size
    model.take_step(tab, step, 84 - 2 * i, edit rng)
    wait(100ms)
    expect (step, stored(tab).map(it => it.without_phrase())) == (step, model.aside)
    expect listed(tab).reversed()
      == List.filled_by(model.aside.size, at => title_of(at, model.aside[at]))
    expect says_put_aside(tab) == (model.aside.size > before and step != :other_tab_puts_aside)
    expect tab.texts(css(".tag .note")) == model.bench.parts.map(part => pitch.note_name(part.note))

    // The toasts go.
    wait(6s)
  }
}
