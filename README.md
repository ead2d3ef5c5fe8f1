# weave

A handweaving draft editor for the terminal. Edit the threading, tie-up and treadling, and the cloth redraws in color, with every float that's longer than your limit marked on it.

    stet build
    tmp/main towel.draft

That opens towel.draft, or starts on a 2/2 twill if there's no such file yet. The name is optional, and may be that of a WIF. `towel` means towel.draft too: any other name with no slash gets .draft, unless it ends in that, or is already there exactly as typed. It looks best in a terminal with 24-bit color, of 80 by 24 or more.

## The screen
The threading is at the top and reads from right to left, the tie-up is in the corner, and the treadling runs down the right side. Your draft is one repeat. It's echoed faintly to fill the screen, so you can see where the repeats join. A pick can be on any number of treadles, and lifts every shaft that's tied to any of them. In the treadling, the status line lists them, as in `on 1+2`.

A float that's too long has a line along it, in black or white to suit the yarn: `┃` for warp and `━` for weft if it's on the face that you're looking at, and `┆` or `╌` if it's on the other. The one that you've jumped to is drawn with `◆`.

With only 16 or 256 colors, each yarn is shown in a color near its own, and the draft keeps its true yarns. On any terminal with colors, what's drawn on a yarn contrasts with the color that's shown by at least 4.5 to 1 (the WCAG ratio). There are limits:
- That's measured by xterm's standard palette, and a terminal's own theme can change the contrast. The screen behind an open dialog is dimmed, marks and all.
- With few colors, two yarns can look alike.
- Whatever the colors, `w` shows the weave and its marks plainly.

`b` shows the back. It isn't mirrored, as real cloth is when you turn it over, so that each end stays under its place in the threading. A twill therefore leans the same way on both faces.

| Keys | |
|-|-|
| arrows or `hjkl`, Home, End | Move. With Shift, an arrow or a letter moves by 8 |
| Tab, Shift-Tab | Go to the next or the previous grid |
| Space | Toggle a square. Filling one clears the thread's others. One past the last thread, it adds a thread |
| `t` | Press or release this treadle, and leave the pick's others |
| `1` to `9`, `0` | Put this thread on that shaft or treadle alone (`0` is 10), and go on to the next |
| `v`, `a`, Esc | Select from here, select all, select nothing |
| `r`, `m`, `f` | Repeat (123 → 123123), mirror (12321) or flip (321) the selection |
| `i`, `x` | Insert a thread, delete threads |
| `c`, `[` `]`, `y`, `p` | Color threads, choose a yarn, type any color, pick one up from a thread |
| `+` `-`, `n` `N` | Set the longest acceptable float, jump to the next or the previous offender |
| `b`, `w` | See the back, see the weave without its yarns |
| `>` `<`, `)` `(` | More or fewer shafts, more or fewer treadles |
| `z` | Drop every shaft and treadle that no thread uses |
| `u`, `U` | Undo, redo |
| `o`, `s`, `S` | Open a ready-made draft, a saved one or a WIF, save, save as |
| `e` | Export as WIF |
| `?`, `q` | Help, quit |

Undo keeps every step since the draft was opened, and the memory that it takes has no limit. On a very short screen, the end of `o`'s list can be hidden, even when you've chosen a file there.

To try it, press `a` and `m` on the twill, which mirrors the whole threading. Four floats appear where the repeats join, since the first and last ends are now both on shaft 1. `n` jumps to one. Tab, End and `x` delete the last end, and they're gone.

`z` works in any grid. It drops the shafts that have no end and the treadles that no pick presses, and the rest close up in order, so the cloth and its warnings stay as they were. If no shaft is in use, the first stays, and likewise with treadles. It's one step to undo. If any that would go are tied, it first says how many ties would be lost, and waits for `y`. That includes ties that came from converting a WIF.

## Trading drafts as WIF
Name a .wif file on the command line, or choose one with `o`. It opens untitled, with a limit of 3, so saving never touches it. The threading, tie-up, treadling and colors are read, and everything else is ignored. The bottom line says if it was converted:
- A lift plan gets one treadle for each shaft, tied to it alone.
- A sinking shed has its tie-up inverted. If it's a lift plan, or some pick has several treadles, it becomes a lift plan of the shafts that rise.

`e` writes NAME.wif in the current folder, and asks before replacing a file. Exporting isn't saving, so the draft keeps its name, its unsaved mark and its undo. Exporting over a WIF drops all in it that the editor ignores, such as its notes.

There are limits:
- A WIF can have up to 100,000 ends, 100,000 picks, 256 shafts and 256 treadles. A larger one isn't opened, and a larger draft isn't exported.
- A WIF in UTF-16, or with only carriage returns to end its lines, isn't read. The reason given is that Shafts is missing.
- An end can't be on several shafts. That's refused by its section and key, as is a missing or zero count, a value that can't be read, a number that's out of range, or a color that's not in the table. You keep the draft that you had.
- A WIF is also refused if the heading of a section that's read has lost its `]`, or if its CONTENTS lists one that's missing. It may lack the lift plan if its treadling has picks, or the tie-up and treadling if it opens as a lift plan.
- A WIF that's cut inside its last section can still open, with the missing entries as none and perhaps a wrong last one. With no CONTENTS, so can one that has lost whole sections.
- Opening and each edit take time in proportion to the ends times the number of *different* picks. With 5,000 of each, that's about a tenth of a second, and with 100,000 of each, about half a minute. Moving around doesn't have to wait for it.

## If the terminal closes
Your unsaved changes go in a new file, as they do if a signal stops the editor. Look for the newest recovered-N.draft in these places:
1. The folder that you started the editor in.
2. weave-recovered in your home folder, which is used if the first couldn't be written.

The parting message says where the file is. Open it like any other draft, as in `tmp/main ~/weave-recovered/recovered-1.draft`. If neither folder can be written, the draft is printed instead, which helps only if the terminal is still there.

The file has every change that the screen had shown, and is written at once, however busy the editor is. More Ctrl-Cs or signals don't stop it, though SIGKILL does. Keys that you had typed ahead may be dropped. One that's under way gets 3 more seconds, and then the editor ends without it. If that cuts off a save or an export, the old file stays whole, perhaps with a hidden one beside it. A draft that has to be printed waits for that key, however long it takes.

## What's proved
The proofs hold for drafts of any size, but say nothing of time or memory. Two things are only tested throughout:
- What's on the screen, including the cloth, the marks, the messages and the numbers in a question.
- That each key runs its command, and that answering a question goes on to do what it offered.

Any other gap is named with its rule.

- **The cloth.** The warp is on top exactly where any pressed treadle lifts its shaft, and the back shows the other yarn.
- **Floats.** In cloth that repeats for ever, every stretch of an end or a pick that's longer than the limit is found, on either face and across the join. Everything that's found is such a float, with its true start, length and face, and is counted once. Unless you've jumped to a float, there's a warning exactly when some thread has such a stretch. The editor's floats are always those of the draft as it is now.
- **Jumps.** A jump puts the cursor at the start of the very next or previous float, even if the one that you came from has been mended. If you add or delete threads, the floats that were ahead of you stay ahead, and those behind stay behind. A jump is refused only if there are none. Jumping one way, from anywhere and with no edits in between, meets every float once and then starts again.
- **Edits.** Toggling a square or typing a thread changes that thread or tie, and nothing else in the draft. `t` changes one treadle of one pick. Repeating, mirroring, flipping, coloring, inserting and deleting give just the threads that they should, in place of the selection or at the cursor. Each is refused only when it can't apply, or when a repeat or a mirror would make more than 100,000 ends or picks, and then nothing changes. Moving and selecting never change the draft, and the cursor and the selection stay inside it. Just where an edit leaves the cursor and the selection is only tested.
- **Shafts and treadles.** A new one comes empty. `<` and `(` remove one that has threads or ties only after you've answered `y` to a question that counts them, and those counts are exact. The limit and all your other work stay, including a pick's other treadles. Undo and redo don't ask.
- **Dropping what's unused.** `z` keeps just the shafts and treadles that a thread is on, in their old order. If no shaft is in use, the first stays, and likewise with treadles. The threads, their yarns, the limit and the ties between what's left all stay. The cloth is the same on both faces, and so are its floats. It's refused only if nothing would go. No tie is lost unless you've answered `y` to a question that counts them. The cursor stays on its thread, shaft and treadle. If its shaft or treadle went, it moves to the nearest lower one, or else the first. The selection and your place among the floats stay.
- **Undo.** Every command that changes the draft adds one step to undo, and keeps all the earlier ones. Undoing any number of steps brings back the draft that you had then, and redoing them brings back the latest. That holds until you open another draft. Where the cursor goes is only tested.
- **Files.** The text that's saved reads back as the same draft, and no draft has a thread on a shaft or a treadle that isn't there. Only saving and exporting can replace a file. A save first checks that the file is as the editor last saw it, unless you've pressed `y` at "Replace the file?". If the write fails, you stay in the draft, and it's still unsaved. Whether that check catches a change, the write itself, which file is used, and opening drafts from earlier versions are only tested.
- **Opening a WIF.** Converting a sinking shed keeps the threading and the yarns, and puts the warp on top just where its shaft doesn't sink, with a thread on none left unwoven. Red, green and blue are each scaled to the nearest whole number from 0 to 255, with halves going up. A WIF that's refused changes nothing in the editor, and one that opens is untitled. Reading the text is only tested, so it isn't proved that a WIF opens as the cloth that it describes, or that a damaged one is refused.
- **Exporting.** An export leaves the draft, its name, its unsaved mark and undo as they were. It writes only to a name that's free, unless you've pressed `y` when asked about that name. A draft is refused as too large exactly when it's over a WIF's limits. That the text opens with the same threading, tie-up, treadling and yarns is checked on every export, before anything is written. The write itself, and the sections that only other programs read, are only tested.
- **Unsaved changes.** If you have any, quitting with `q` or opening another draft asks first, and goes ahead only after a save or `d`. The editor tells by its own copy of what was last opened or saved, and doesn't look at the file again. Keeping that copy right is only tested. Closing the terminal, a signal, or Ctrl-C in a dialog doesn't ask, and relies on a rescue.
- **Rescues.** A rescue writes text that reads back as the same draft, and only to a name that's free. It succeeds only if that write did, and gives up only after trying both places. It has a thread of its own, which the editor hands its draft to. On leaving, that thread tries one rescue exactly when the draft has unsaved changes and you didn't quit, and it doesn't cut the editor short unless they're safe. It's only tested that each draft is handed over before it's shown, that the thread wakes when it should, and that no signal ends the program first. So are the write itself, and which folders and names it uses.

It isn't proved that a command can't panic. Indexes, sums and each function's `require` lines are checked at run time where the compiler can't rule out a failure. If one fails during a key, the editor goes back to how it was before that key.

## What's only tested
- Each square's color and mark, the three grids beside it and the warning are compared with a plain model. That's done on generated drafts, scrolled, on both faces, with the yarns and without.
- Generated runs of editing, saving, opening and quitting are compared with a plain model, while another program changes the files and the disk fills up.
- On generated drafts, the numbers in the question about a shaft or a treadle are what a yes takes away. Under generated keys, undo goes back through every draft and the cursor stays on the screen.
- `z` is compared with a plain model on generated drafts, from generated places in them. A script runs it on 100,000 ends and picks.
- A crash while saving or exporting leaves the old file or the new one, and of two windows that write one file, the later has to ask.
- Generated WIFs, rising and sinking, are compared with a plain model of the loom, and generated drafts are exported and opened again. A script does that with 100,000 ends and picks on 256 shafts. WIFs are also tried with unclosed headings, with sections gone and cut short. No other weaving program has been tried.
- With generated names and screen widths, the screen shows whether the draft is saved, and why a save failed. Opening each kind of file says the same whether or not you save on the way.
- The contrast of marks is measured in what the program sends to terminals with 16, 256 and 24-bit color, on random yarns. It's also checked on every color that can stand in for a yarn, and the choice of that color on a grid of yarns.
- With obstacles and earlier rescues in either folder, unsaved changes go to the right file and no other changes, even if three windows close at once. A script also removes the folder and closes the terminal of the built program.
- Generated runs of Ctrl-Cs and signals interrupt the editor while a key hangs, and while the rescue is being written. Scripts do the like to the built program, on large drafts. slow/busy.stet has the largest, and is run by hand.
- Examples check what each key does, and the numbers along the grids.
