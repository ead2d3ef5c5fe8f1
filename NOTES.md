# Notes

## Open questions
None.

## Rules that must always hold
1. The warp shows on top exactly where any pressed treadle lifts its shaft.
2. Every float longer than my limit is flagged, warp or weft, face or back, even where one repeat joins the next. Nothing else is flagged.
3. Jumping from float to float takes me to every offender, once each, before it starts again.
4. Taking away a shaft or a treadle never loses threading, ties or treadling unless I've been told what would go, and have agreed.
5. Repeating, mirroring or coloring threads leaves my other threads as they were, and undo brings back exactly what I had.
6. A draft that I save reopens exactly as it was, and neither my unsaved changes nor another file is thrown away without asking.
7. I can read a float's mark on any yarn, however many colors my terminal has. Marks may dim behind a dialog.
8. When the terminal closes, my unsaved changes end up in a file that reopens exactly as I had them, so long as the current folder or weave-recovered in my home folder can be written.
9. A rescue never replaces a file.
10. A draft that I export opens again with the same threading, tie-up, treadling and yarns.
11. A WIF opens as the cloth that it describes, or is refused with the reason.
12. `z` never changes the cloth, on either face, or its float warnings.
13. However busy the editor is, and however often I interrupt it, a rescue keeps every unsaved change that I had seen, so long as one of its two folders can be written.
14. A WIF that has lost a heading, in either of these ways, is refused with the reason, and I keep my draft. Every export still opens.
    - A line is just `[` and the name of a section that's read, wherever it stands, in any case and with any spaces around them. The reason has that name and the line's number.
    - CONTENTS lists a section that's read as true, yes, on or 1, and there's no such heading. The reason names a missing section. LIFTPLAN doesn't matter if TREADLING has picks, nor TIEUP or TREADLING if it opens as a lift plan.
15. A draft that I've saved still opens under its exact name.

## Other rules
- An end is on one shaft at most. `t` works only in the treadling, and one past the last pick it adds a pick, as Space does.
- In the treadling, the status line lists the pick's treadles unless there's a selection. If several don't fit there, they're listed below it, in place of the hints.
- A thread on none is flagged as an endless float, since that catches a missed thread. Nothing lifts there, so the weft shows on top.
- One repeat is the whole threading by the whole treadling, with no selvedge. So the joins are checked even if you mean to weave the draft only once.
- The back isn't mirrored, so that each end stays under its place in the threading.
- A float's length is the number of threads that it passes, and one that equals the limit is acceptable. One limit covers warp and weft. It starts at 3, can't be below 1, and is saved and undone with the draft.
- Floats are counted once for each repeat, and visited in order of ends and then picks. After one is mended, the next jump carries on from where it was, even if threads were added or deleted. Undoing or redoing such a step goes back to the place that you had with that draft. A float that an edit makes or moves behind you waits for the next round. After Esc, jumping starts afresh.
- With no selection, `r`, `c` and `x` work on the thread under the cursor. After `r` the copy is selected, and after `m` both halves are. Threads keep their yarns when they're copied.
- Enter, Delete and `=` do what Space, `x` and `+` do. Alt with a letter is read as Esc and then that letter.
- A new thread takes the yarn of its neighbor.
- The shaft or treadle that `<` or `(` removes is always the last. Its threads stay where they are. A pick keeps its other treadles, and is counted in the question even so.
- `z` drops every shaft with no end on it and every treadle that no pick presses, tied or not, as one step to undo. If none of a side's is in use, the first stays. The rest close up in their old order. It asks first if any tie would be lost, even one that a conversion made. Answering no drops nothing, and a tie between a shaft and a treadle that both go is counted once.
- After `z`, and after redoing it, the cursor is on its shaft and treadle under their new numbers. If one went, it's on the nearest lower one that's left, or else the first. `z` keeps the cursor's thread, the selection, the limit and the place among the floats.
- A draft has at least one end, pick, shaft and treadle. `r` and `m` are refused if they'd make more than 100,000 ends or picks, which is enough. Nothing else has an upper limit, except in a WIF.
- Undo goes back to when the draft was opened. Opening another draft starts it afresh.
- A draft is saved as JSON, with shafts and treadles counted from 0. Drafts from before a pick could have several treadles still open, and are saved in the new form. A file that's damaged, or has a field that this version doesn't know, is refused and left alone.
- `S` and `o` work in the current folder, on names that end in .draft, and `o` lists WIFs too. A file anywhere else has to be named on the command line.
- On the command line, a folder or a link counts as being there, so its name doesn't get .draft. Only a lower-case .draft counts as that ending, as in `S` and `o`.
- A WIF that has just been opened has no unsaved changes, like a ready-made draft. A draft that an earlier version saved under a name ending in .wif opens untitled too, with its own limit.
- TREADLING or LIFTPLAN "has picks" if one of its entries is neither empty nor 0. A section that's ignored isn't checked, except by rule 14, and nor is a value that a later one replaces.
- CONTENTS decides nothing but rule 14, and needn't be there. It isn't itself checked, so `[CONTENTS` without its `]` is like any other stray line. A heading with nothing under it counts as there.
- In a WIF, a section that's repeated carries on, `01` and `1` are one key, and a number that's repeated in a list counts once. A comment may follow a section's name, but not a value. In a numbered section, a key that isn't a whole number is ignored. The palette's Entries is ignored. Every color in the table has to be valid, and so does a default Color, even if no thread uses it. Range's low has to be below its high.
- A WIF with an untidy list, such as `1=2,0` or `1=2,`, is refused, and so is one with a line that has no `=` in a section that's read. A thread's color that's empty or 0 means its side's default.
- `e` adds .wif unless the name already ends in it, in any case. It doesn't write through a symbolic link. The float limit isn't exported, and a thread or treadle on none has no entry.
- A symbolic link in the current folder that leads out of it is refused, even on the command line. One that stays inside opens with `o`, or by a name that gets .draft, but then can't be saved under that name. Otherwise whoever made the link could choose which file is replaced.
- Saving asks first if another program has changed the file, or if a new name is taken.
- After a save on the way to opening, the bottom line has only what opening has to say, if anything. Otherwise it says that the draft was saved.
- A ready-made draft opens untitled, unless the command line named a file that doesn't exist yet.
- Ctrl-C asks about unsaved changes, but in a dialog it leaves at once. Then, or if the terminal closes or a signal stops the program, unsaved changes go to the first free recovered-N.draft in the current folder. If that fails for any reason, they go to the first free one in weave-recovered in the home folder. If that fails too, or HOME is unset or empty, they're printed, with both reasons.
- Once the editor is leaving, no Ctrl-C, signal or closing of the terminal stops the rescue. It writes one file, and names it if the terminal is still there.
- At a signal or when the terminal closes, keys that haven't been handled are dropped, and no later change is shown. Ctrl-C is a key, so it waits its turn. SIGINT doesn't end an editor that's suspended until it's back in the foreground.
- weave-recovered is created only when a rescue needs it, and a missing home folder isn't created. It may be a link to another folder, but a link inside it can't lead out, as with the current folder. The editor reaches the rest of the home folder only through the current folder or the command line.
- A terminal with no colors starts with the weave alone, as after `w`.
- With 256 colors, a yarn is shown in the nearest of the 240 that themes usually leave alone. With 16, it's shown in the nearest hue, or in black, gray or white if it has little color.
