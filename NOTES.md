# Notes

## Open questions
None.

## Rules that must always hold
1. The warp shows on top exactly where any pressed treadle lifts its shaft.
2. Every float longer than my limit is flagged, warp or weft, face or back, even where one repeat joins the next. Nothing else is flagged.
3. Jumping from float to float takes me to every offender, once each, before it starts again.
4. Taking away a shaft or a treadle never loses threading, ties or treadling unless I've been told what would go, and have agreed.
5. Repeating, mirroring or coloring threads leaves my other threads as they were, and undo brings back exactly what I had.
6. A draft that I save reopens under its exact name, exactly as it was. Neither my unsaved changes nor another file is thrown away without asking.
7. I can read a float's mark on any yarn, however many colors my terminal has. Marks may dim behind a dialog.
8. When the terminal closes, or a signal or Ctrl-C stops the editor, every unsaved change that I had seen ends up in a file that reopens exactly as I had it, so long as the current folder or weave-recovered in my home folder can be written. That holds however busy the editor is, and however often I interrupt it. A rescue never replaces a file.
9. A draft that I export opens again with the same threading, tie-up, treadling and yarns.
10. A WIF opens as the cloth that it describes, or else it's refused with the reason and I keep my draft. It's always refused if it has lost a heading in either of these ways:
    - A line is just `[` and the name of a section that's read, wherever it stands, in any case and with any spaces around them. The reason has that name and the line's number.
    - CONTENTS lists a section that's read as true, yes, on or 1, and there's no such heading. The reason names a missing section. LIFTPLAN doesn't matter if TREADLING has picks, nor TIEUP or TREADLING if it opens as a lift plan.
11. `z` never changes the cloth, on either face, or its float warnings.

## Other rules
### Editing
- `t` works only in the treadling, and one past the last pick it adds a pick, as Space does.
- With no selection, `r`, `c` and `x` work on the thread under the cursor. After `r` the copy is selected, and after `m` both halves are. Threads keep their yarns when they're copied, and a new thread takes the yarn of its neighbor.
- Enter, Delete and `=` do what Space, `x` and `+` do. Alt with a letter is read as Esc and then that letter.
- The shaft or treadle that `<` or `(` removes is always the last. Its threads stay where they are. The question counts every pick that uses the treadle, even one that has others.
- In `z`'s question, a tie between a shaft and a treadle that both go is counted once. Redoing `z` puts the cursor where `z` did.
- A draft has at least one end, pick, shaft and treadle, and no upper limit but those in README.md.

### Floats
- A thread that's on no shaft or treadle is flagged as an endless float, since that catches a missed thread. Nothing lifts there, so the weft shows on top.
- A repeat has no selvedge, so the joins are checked even if you mean to weave the draft only once.
- A float's length is the number of threads that it passes. One limit covers warp and weft. It can't be below 1, and is saved and undone with the draft.
- Floats are counted once for each repeat, and visited in order of ends and then picks. A float that an edit makes or moves behind you waits for the next round. After Esc, jumping starts afresh.
- Undoing or redoing a step that added or deleted threads goes back to the place among the floats that you had with that draft.

### The screen
- The status line doesn't list a pick's treadles while there's a selection. If several don't fit there, they're listed below it, in place of the hints.
- After a save on the way to opening, the bottom line has only what opening has to say, if anything. Otherwise it says that the draft was saved.
- A terminal with no colors starts with the weave alone, as after `w`.
- With 256 colors, a yarn is shown in the nearest of the 240 that themes usually leave alone. With 16, it's shown in the nearest hue, or in black, gray or white if it has little color.

### Files
- A draft is saved as JSON, with shafts and treadles counted from 0. Drafts from before a pick could have several treadles open too, and are saved in the new form. A file that's damaged, or has a field that this version doesn't know, is refused and left alone.
- `S` and `o` work in the current folder, on names that end in .draft, and `o` lists WIFs too. A file anywhere else has to be named on the command line.
- Only a lower-case .draft counts as that ending, but .wif counts in any case. `e` adds .wif unless the name has it already.
- On the command line, a folder or a link counts as being there, so its name doesn't get .draft.
- A symbolic link in the current folder that leads out of it is refused, even on the command line. One that stays inside opens with `o`, or by a name that gets .draft, but then can't be saved under that name, and `e` doesn't write through one either. Otherwise whoever made the link could choose which file is replaced.
- Saving under a new name asks first if that name is taken.
- A ready-made draft opens untitled, unless the command line named a file that doesn't exist yet. Neither it nor a WIF has unsaved changes when it has just been opened.
- A draft that an earlier version saved under a name ending in .wif opens untitled, with its own limit.

### WIF
- TREADLING or LIFTPLAN "has picks" if one of its entries is neither empty nor 0. A section that's ignored isn't checked, except by rule 10, and nor is a value that a later one replaces.
- CONTENTS decides nothing but rule 10. It isn't itself checked, so `[CONTENTS` without its `]` is like any other stray line. A heading with nothing under it counts as there.
- A section that's repeated carries on, `01` and `1` are one key, and a number that's repeated in a list counts once. A comment may follow a section's name, but not a value. In a numbered section, a key that isn't a whole number is ignored.
- An untidy list, such as `1=2,0` or `1=2,`, is refused, and so is a line that has no `=` in a section that's read.
- The palette's Entries is ignored, and its Range's low has to be below its high. Every color in the table has to be valid, and so does a default Color, even if no thread uses it. A thread's color that's empty or 0 means its side's default.
- An export leaves out the float limit, and has no entry for a thread or a treadle that's on none.

### Leaving
- Ctrl-C asks about unsaved changes, except in a dialog. It's a key, so it waits its turn.
- At a signal or when the terminal closes, keys that haven't been handled are dropped, and no later change is shown. SIGINT doesn't end an editor that's suspended until it's back in the foreground.
- A rescue writes one file, under the first free number. Any failure in the current folder sends it on to the home folder. If HOME is unset or empty, that counts as a failure there. A draft that's printed comes with both reasons.
- weave-recovered is created only when a rescue needs it, and a missing home folder isn't created. It may be a link to another folder, but a link inside it can't lead out, as with the current folder. The editor reaches the rest of the home folder only through the current folder or the command line.
