# Reviews

Bugs 1 to 5 have since been fixed, what's put aside can be deleted, and the Coupled figures fit at 320 px. The owner chose to leave the other findings as they are, and README.md describes them.

## 2027-01-08, of commit 844e48d

Three bugs, all seen in the built page in a real Chromium. None is in Solo itself, and no proved rule was seen to fail.

### Bugs, worst first

**1. With the browser's storage full, opening another instrument erases hers, and says that it was put aside.**
- Input: record a 30 s bow that slides all the time (17 KB saved). Change its fine tuning or ring time, open Tug of war, and press Undo. Repeat until the storage is full, which took 298 rounds. In the last round, reload in place of Undo. With phrases of the size that README.md's Limits give, it would take about 20.
- Right: her instrument is still there, on the bench or in the menu. It was safely saved before she opened the preset, and README.md promises "every instrument that was put aside to open another".
- Seen: the page said "The last instrument is put aside, in the Instruments menu", and listed it there. It also said "Your changes couldn't be saved on this device", though it did save Tug of war over hers. After the reload, hers was nowhere in the storage. The page has no way to free any room.

**2. A held bow jumps to a note that no key asked for, if another part has been selected meanwhile.**
- Input: open Cello with a halo, with String A selected. Hold the key A, and then D as well. Click String B's tag, as she would to solo it, and let go of D.
- Right: String A goes back to C3, 131 Hz, as it does without the click. README.md says that "the pitch returns to one that's still down".
- Seen: it sounded at 87.5 Hz, with "all parts 7 semitones down". Letting go of A instead should leave D's note alone, but went from 4 semitones up to 3 down, and a recording kept that wrong note.

**3. The advice says that a resonance "fades faster than a spring can pass it" when that isn't so.** To set up a case, store its line under `instrument` in localStorage, and reload.
- Input A: compare String B with Tube A, at 220 Hz.

      {"parts":[{"id":0,"kind":"tube","note":57,"ring":8,"x":250,"y":130},{"id":1,"kind":"string","note":45,"ring":80,"x":500,"y":280},{"id":2,"kind":"plate","note":64,"ring":60,"x":750,"y":430}],"joints":[{"from":{"part":1,"spot":{"x":600}},"to":{"part":2,"spot":{"x":600}},"stiffness":11},{"from":{"part":0,"spot":{"x":400}},"to":{"part":2,"spot":{"x":300}},"stiffness":12}]}

- Right: it doesn't say that no spring can pass it, since one on those very spots does.
- Seen: "At stiffness 12, it will pass 19%. Little will pass, because the resonance fades faster than a spring can pass it." After "Join them there", it said "Joint 3 passes 19%. At stiffness 1, it would reach 20%", and at stiffness 1 it passed 22%.
- Input B: compare String B with Plate C, at 330 Hz. Every part has the longest ring, 12 s.

      {"parts":[{"id":0,"kind":"plate","note":64,"ring":120,"x":250,"y":130},{"id":1,"kind":"string","note":45,"ring":120,"x":500,"y":280},{"id":2,"kind":"plate","note":64,"ring":120,"x":750,"y":430}],"joints":[{"from":{"part":0,"spot":{"x":200}},"to":{"part":2,"spot":{"x":500}},"stiffness":10},{"from":{"part":0,"spot":{"x":900}},"to":{"part":2,"spot":{"x":500}},"stiffness":12},{"from":{"part":0,"spot":{"x":700}},"to":{"part":2,"spot":{"x":600}},"stiffness":11}]}

- Right: it doesn't blame fading. The resonance rings for about 7 s, and a trial lasts 0.3 s. Without the three joints, it passes 36% even with the usual, shorter rings.
- Seen: "At stiffness 8, it will pass 19%", with the same warning.

### For the owner to decide

- **The 2 ms between readings can give a needless warning.** README.md names this gap. In input A above, the page says 19%, and a scratch copy that read every 4 steps found 25%.
- **A suggestion is never tried softer than its starting stiffness.** That's as README.md says, but in input A it offers 12 where 1 passes more.
- **Instruments that are put aside can't be named or deleted.** Hundreds then have the same label, but for a number, and they lead to bug 1. With the storage full, a reload took 4 s.
- **Should Save sound follow a solo?** It does, and says so. The last session asked this too.
- **While a partner picker has the focus, the note keys, Shift+O and Escape do nothing,** and a letter such as T changes the partner. So she has to click elsewhere before she can play.

### Tried, and found sound

- About 4,000 random presses, drags, held keys, edits, solos, recordings and Undos. There was no error, and after every release and Stop, the instrument came to rest.
- Two fingers dragged off their parts, a key let go after the focused button had gone, and 40 presses of Mute while playing.
- Escape in a menu and in the help during a loop, sliders dragged past a gong's rim and then reloaded, a reload during a recording, and a change from a second tab.
- A link cut short, opened twice, and followed by Back. Eight links that each break a rule of the design or the phrase were all refused.
- A solo in eleven window sizes from 320 px up, where the bench and the keys stayed put and the page never scrolled sideways. At 320 px the "Coupled" column is past the panel's edge, but its table scrolls.
- In a scratch copy, the advice for every preset with each kind of part added, and for 750 drawn instruments. Nothing panicked.

Nothing was tried on a real phone, in another browser or by ear.

## 2027-01-08, a second look, of commit be95dc0

This looked where the first review didn't, in the built page in a real Chromium. It found three more bugs, and none loses data. No proved rule was seen to fail. The code hasn't changed, so the three above are still open.

### Bugs, worst first

**4. On a phone that's held sideways, the bench fills the screen, and then the page won't scroll.**
- Input: a touch screen of 844 × 390. Flick up once from just above the bench, to get to the keys. Then swipe up or down anywhere.
- Right: she can go on to Record, the keys and the panels, or back to the tools and Damp.
- Seen: the page stopped with the bench over the whole height of the screen, and no button but its tags in view. None of ten swipes moved it, even from empty parts of the bench. Only a 10 px strip at the screen's edge still scrolls, and nothing shows that. It's the same at 667 × 375 and 568 × 320, once the bench is scrolled to the top.

**5. On a blown plate, seven of the thirteen keys don't sound their note.**
- Input: open Empty bench, add a plate, and choose Breath. Change nothing else. Hold each key for 2 s, with Damp between them.
- Right: a scale from C4 to C5, as the bow gives on that plate. README.md says that the keys "play the selected part as a tune", and its Limits except only a low part with a short ring.
- Seen: A, S, E, D and F gave their notes, at a level of 0.29, and G gave its own under a squeal. W, T, Y, H, U, J and K had 0.004 or less within a semitone of theirs, and squealed instead. W should be 277 Hz, and was mostly 2,980 and 551 Hz. H should be 440 Hz, and was mostly 6,225 and 873 Hz.

**6. Play does nothing during an instrument's first recording.**
- Input: on the first bench, press Record, the key H, and then the Play button.
- Right: README.md says that during a recording, "Play ends it and plays the new phrase". Shift+P does that here, and so does the button if there's an older phrase.
- Seen: the button was disabled, and the recording went on.

### For the owner to decide

- **A joint is credited with what the others pass.** On the first bench, press "Join them there", and set the stiffness to 1. It says "Joint 2 passes 57%", but 55% passed before it was there, and with Joint 1 cut it passes 11%. The gamelan's first suggestion "will pass 68%", and 68% passes without it. That's how README.md defines the figure, but she can't tell that a joint adds nothing.
- **The chart keeps the last instrument's energy, in the new one's colors.** Strike String C in Cello with a halo, open the first bench, and strike its string. The widest band is then in Tube C's green, right under "The loose tube stays silent".
- **A gong is flat when it's bowed or blown,** by about 67 and 26 cents, on every key. Bowed, a new gong's 220 Hz sounds at 212 Hz, which is nearer the key below. The panel counts resonances as shared only within 15 cents.
- **A friend's instrument vanishes from its tab when she changes her own in another.** Open a link in a second tab, and move a slider in the first. The second then shows hers, with no word of it. The friend's isn't in Undo, the menu or the address, so she needs the link again.
- **Play at is forgotten.** Set it to 50% on String A. After any Undo, or a press on the gong, it's back at 12%. So two designs that she compares by the keys are struck at different spots.
- **A suggestion can land on a spot that a stiff spring already holds.** README.md names this gap. Join the middle of an A2 string to a C6 plate at stiffness 12, and compare it with a second A2 string. For 110 Hz it suggests that same middle, at stiffness 10, which passes 23% and so gets no warning.

### Tried, and found sound

- The pitch of all 13 keys with the bow and the breath, on a new part of each kind, and on four of the presets. Only the plate and the gong were off, as above, though on a string or a tube an overtone is often louder than the note.
- Five fingers and a key at full force, on five parts with eight of the stiffest joints, while a loose sixth was soloed. Every sample was exactly zero, and it came to rest 9 s after the release.
- A change from another tab while this one was frozen, or had been left and was reached by Back. Storage that's blocked gives a notice. A damaged put-aside list gives none, but its text is kept under another key.
- Double clicks on Cut and Remove, a second mouse button during a stroke, keys behind the help, and choosing and tuning in a sorted table.
- A bow held past a recording's 30 s, Save sound while a slider moved, and three minutes of a loop.
- Filling five benches to six parts, in four window sizes. No tag covered the middle of another, and the longest pause was 0.09 s.
- In a scratch copy, the advice for the presets' shared resonances, both ways round, which made 158 cases. Nothing panicked.

The phones were Chromium's emulation. Nothing was tried on a real one, in another browser or by ear.
