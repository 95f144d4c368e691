// The instruments that are put aside. The list has only what the browser has really stored.
import json
import storage
import widgets/dialog
import widgets/toasts
import ../rules/instrument { Instrument }
import ../rules/phrase
import ../rules/shelf { Shelf }

const storage_key = "shelf"

live saved = storage.slot(storage_key, Shelf(), shows_notice: false)
pub live instruments: List<Instrument> = @saved.value.instruments

// Returns false if it would be lost, since it can't be opened again and couldn't be stored.
pub fn put_aside(design: Instrument) -> Bool {
  @saved.read_again()
  if @saved.value.can_reopen(design) { return true }
  if not store(it => it.put_aside(design)) { return false }
  toasts.show("The last instrument is put aside, in the Instruments menu.")
  true
}

// Undo doesn't outlast a reload, so it isn't enough to keep an instrument that's being replaced.
// Returns false if it can't be put aside, and she'd rather keep it on the bench.
pub fn put_aside_or_ask(design: Instrument) -> Bool {
  if put_aside(design) { return true }
  await dialog.confirm(
    "Your instrument can't be stored",
    detail: "This browser's storage is full or blocked. If you open another, Undo can bring yours back only until you reload. To make room, delete one that's put aside, in the Instruments menu.",
    accept: "Open anyway",
    decline: "Keep mine",
    is_destructive: true,
  )
}

// `title` is what the menu calls it.
pub action ask_to_delete(design: Instrument, title: Text) {
  skip if running

  contents = if design.phrase is some(played) {
    "{title}, with a phrase of {phrase.seconds(played.length)} s"
  } else {
    "{title}, with no phrase"
  }

  is_sure = await dialog.confirm(
    "Delete this instrument?",
    detail: "{contents}. This can't be undone.",
    accept: "Delete",
    is_destructive: true,
  )
  if is_sure { delete(design) }
}

fn delete(design: Instrument) {
  if not store(it => it.delete(design)) {
    toasts.show("This browser wouldn't delete it.", kind: :error)
  }
}

// A slot keeps a change that it couldn't save, and ignores other tabs until a save works. So this
// takes such a change back, which can only be saved if a list was stored before.
fn store(make_change: pure fn(edit Shelf)) -> Bool {
  is_first = Storage.get(:local, storage_key) is none
  if is_first and not Storage.set(:local, storage_key, json.encode(Shelf())) { return false }
  @saved.read_again()
  before = copy @saved.value
  @saved.change(make_change)
  if not @saved.has_failed { return true }
  @saved.change((edit it) => it = before)
  false
}
