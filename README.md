# weave

weave lets a handweaver try a pattern in the terminal before setting up a loom. You edit the pattern with single keys, and the cloth redraws in color. It marks every *float* that's too long. A float is a stretch of thread that passes over or under others without interlacing, and a long one snags.

## A first try
Use a terminal of 80 by 24 or more. It looks best with 24-bit color.

1. Build the program, and start a new *draft*, which is the written plan of a cloth.

       stet build
       tmp/main towel

   It starts on a 2/2 *twill*, a cloth with diagonal lines in which each thread goes over two and under two. The top line says `8 ends × 8 picks`. An *end* is one of the threads that run the length of the cloth, which together are the *warp*. A *pick* is one of those that cross them, which together are the *weft*.
2. Change the twill. Press `a` to select all the ends, and `m` to mirror them, so that the diagonals make a zigzag. There are now 15 ends, and a warning says `4 floats longer than 3`.
3. Find a float. Press `n`, and the cursor jumps to the first one. The warning now says `pick 1 floats on the back for 4 ends, 14 to 2, across the join`. A draft is one *repeat* of a pattern that's woven again and again. Its first and last ends now weave alike, and they lie side by side where one repeat joins the next.
4. Mend it. Press Tab to go back to the ends, End to go to the last one, and `x` to delete it. All four floats are gone, and the screen says `No float is longer than 3`.
5. Press `s` to save. The bottom line says `Saved towel.draft.` Press `q` to quit.
6. Open it again, and your 14 ends are there.

       tmp/main towel

## The screen
On a loom, each end passes through one *shaft* at most, which is a frame that lifts all its ends together. For each pick, the weaver presses any number of *treadles*, which are pedals, and each lifts the shafts that are tied to it. The warp shows on top wherever it's lifted. Three grids beside the cloth record all this:
- The *threading* is at the top, and gives each end's shaft. It reads from right to left.
- The *tie-up* is in the corner, and shows which shafts each treadle is tied to.
- The *treadling* runs down the right side, and gives each pick's treadles. The status line lists them too, as in `on 1+2`.

One repeat is the whole threading by the whole treadling. It's echoed faintly to fill the screen, so you can see where the repeats join.

The limit on floats starts at 3. A float that's longer has a line along it, in black or white to suit the yarn. The line is `┃` for warp and `━` for weft if the float is on the face of the cloth that you're looking at, and `┆` or `╌` if it's on the other. The float that you've jumped to is drawn with `◆`.

The back of the cloth isn't mirrored, as real cloth is when you turn it over, so that each end stays under its place in the threading. A twill therefore leans the same way on both faces.

With only 16 or 256 colors, each yarn is shown in a color near its own, so two can look alike. The draft keeps its true yarns. On any terminal with colors, what's drawn on a yarn contrasts with the color that's shown by at least 4.5 to 1 (the WCAG ratio). That's measured by xterm's standard palette, and a terminal's own theme can change it. The screen behind an open dialog is dimmed, marks and all. Whatever the colors, `w` shows the weave and its marks plainly.

## The keys
| Keys | What they do |
|-|-|
| arrows or `hjkl`, Home, End | Move. With Shift, an arrow or a letter moves by 8 |
| Tab, Shift-Tab | Go to the next or the previous grid |
| Space | Toggle a square. Filling one clears the thread's others. One past the last thread, it adds a thread |
| `t` | Press or release this treadle, and leave the pick's others |
| `1` to `9`, `0` | Put this thread on that shaft or treadle alone (`0` is 10), and go on to the next |
| `v`, `a`, Esc | Select from here, select all, select nothing |
| `r`, `m`, `f` | Repeat (123 → 123123), mirror (12321) or flip (321) the selection |
| `i`, `x` | Insert a thread, delete threads |
| `c`, `[` `]`, `y`, `p` | Color threads, choose a yarn, type any color, pick one up from a thread |
| `+` `-`, `n` `N` | Set the longest acceptable float, jump to the next or the previous one that's too long |
| `b`, `w` | See the back, see the weave without its yarns |
| `>` `<`, `)` `(` | Add or remove a shaft, add or remove a treadle |
| `z` | Drop every shaft and treadle that no thread uses |
| `u`, `U` | Undo, redo |
| `o`, `s`, `S` | Open a ready-made draft, a saved one or a WIF, save, save as |
| `e` | Export as WIF |
| `?`, `q` | Help, quit |

`z` works in any grid. It drops the shafts that have no end and the treadles that no pick presses, and the rest close up in their old order. If no shaft is in use, the first stays, and likewise with treadles. If any that would go are tied, it first says how many ties would be lost, and waits for `y`. That includes ties that came from converting a WIF.

Editing has these limits:
- `r` and `m` are refused if they would make more than 100,000 ends or picks.
- Undo keeps every step since the draft was opened, and the memory that it takes has no limit.
- Opening and each edit take time in proportion to the ends times the number of *different* picks. With 5,000 of each, that's about a tenth of a second, and with 100,000 of each, about half a minute. Moving around doesn't have to wait for it.

## Files
The name on the command line is optional. Without one, you start on an untitled twill, and if there's no such draft yet, saving creates it. A name with no slash gets .draft, unless it ends in .draft or .wif, or is already there exactly as typed.

On a very short screen, the end of `o`'s list can be hidden, even when you've chosen a file there.

### Trading drafts as WIF
WIF is the file format that weaving programs share. Name a .wif file on the command line, or choose one with `o`. It opens untitled, so saving never touches it, and its limit on floats is 3. The threading, tie-up, treadling and colors are read, and everything else is ignored. Two kinds of WIF are converted, and the bottom line says so:
- A *lift plan* lists the shafts that rise for each pick, in place of a tie-up and a treadling. It gets one treadle for each shaft, tied to that shaft alone.
- A *sinking shed* is a loom whose treadles lower their shafts. Its tie-up is inverted. If it's a lift plan, or some pick has several treadles, it becomes a lift plan of the shafts that rise.

`e` writes NAME.wif in the current folder, and asks before replacing a file. Exporting isn't saving, so it doesn't clear the `*` that marks unsaved changes.

WIFs have these limits:
- A WIF can have up to 100,000 ends, 100,000 picks, 256 shafts and 256 treadles. A larger one isn't opened, and a larger draft isn't exported.
- Exporting over a WIF drops all in it that the editor ignores, such as its notes.
- In a lift plan that came from a sinking shed, `z` can leave treadles that lift nothing. Their shafts have gone, but the picks still press them.
- A WIF in UTF-16, or with only carriage returns to end its lines, isn't read. The reason given is that Shafts is missing.
- A WIF that ends in a DOS end-of-file byte (1A) can be refused, for a line that looks empty.
- A WIF that puts an end on several shafts is refused by its section and key. So is one with a missing or zero count, a value that can't be read, a number that's out of range, or a color that's not in its table.
- A WIF is also refused if the heading of a section that's read has lost its `]`, or if its CONTENTS section lists one that's missing. It may lack the lift plan if its treadling has picks, or the tie-up and treadling if it opens as a lift plan.
- A WIF that's cut inside its last section can still open, with the missing entries as none and perhaps a wrong last one. With no CONTENTS, so can one that has lost whole sections.

### If the terminal closes
The editor can't ask about unsaved changes if the terminal closes, a signal stops it, or you press Ctrl-C in a dialog. So it *rescues* them to a new file. Look for the newest recovered-N.draft in these places:
1. The folder that you started the editor in.
2. weave-recovered in your home folder, which is used if the first couldn't be written.

If the terminal is still there, the parting message says where the file is. Open it like any other draft, as in `tmp/main ~/weave-recovered/recovered-1.draft`. If neither folder can be written, the draft is printed on the terminal instead, which is no help if that has closed.

The file has every change that the screen had shown, and is written at once, however busy the editor is. More Ctrl-Cs, signals or closing the terminal don't stop it, though SIGKILL does. Keys that you had typed ahead may be dropped. One that's under way gets 3 more seconds, and then the editor ends without it. If that cuts off a save or an export, the old file stays whole, perhaps with a hidden one beside it. A draft that has to be printed waits for that key, however long it takes.

## What's proved
`stet prove` checks these rules for drafts of any size. It says nothing of time or memory. The next section has all that it leaves to the tests.

- **The cloth.** The warp is on top exactly where any pressed treadle lifts its shaft, and the back shows the other yarn.
- **Floats.** In cloth that repeats for ever, every stretch of an end or a pick that's longer than the limit is found, on either face and across the join. Everything that's found is such a float, with its true start, length and face, and is counted once. Unless you've jumped to a float, there's a warning exactly when some thread has such a stretch. The editor's floats are always those of the draft as it is now.
- **Jumps.** A jump puts the cursor at the start of the very next or previous float, even if the one that you came from has been mended. If you add or delete threads, the floats that were ahead of you stay ahead, and those behind stay behind. A jump is refused only if there are none. Jumping one way, from anywhere and with no edits in between, meets every float once and then starts again.
- **Edits.** Toggling a square or typing a thread changes that thread or tie, and nothing else in the draft. `t` changes one treadle of one pick. Repeating, mirroring, flipping, coloring, inserting and deleting give just the threads that they should, in place of the selection or at the cursor. Each is refused only when it can't apply, or when a repeat or a mirror would make too many threads, and then nothing changes. Moving and selecting never change the draft, and the cursor and the selection stay inside it.
- **Shafts and treadles.** A new one comes empty. `<` and `(` remove one that has threads or ties only after you've answered `y` to a question that counts them, and those counts are exact. The limit and all your other work stay, including a pick's other treadles. Undo and redo don't ask.
- **Dropping what's unused.** `z` drops just the shafts and treadles that are described above, and is refused only if nothing would go. The threads, their yarns, the limit and the ties between what's left all stay. The cloth is the same on both faces, and so are its floats. No tie is lost unless you've answered `y` to a question that counts them. The cursor stays on its thread, shaft and treadle. If its shaft or treadle went, it moves to the nearest lower one, or else the first. The selection and your place among the floats stay.
- **Undo.** Every command that changes the draft adds one step to undo, and keeps all the earlier ones. Undoing any number of steps brings back the draft that you had then, and redoing them brings back the latest. That holds until you open another draft.
- **Saving.** The text that's saved reads back as the same draft, and no draft has a thread on a shaft or a treadle that isn't there. Only saving and exporting can replace a file. A save first checks that the file is as the editor last saw it, unless you've pressed `y` at "Replace the file?". If the write fails, you stay in the draft, and it's still unsaved.
- **Opening a WIF.** Converting a sinking shed keeps the threading and the yarns, and puts the warp on top just where its shaft doesn't sink, with a thread on none left unwoven. Red, green and blue are each scaled to the nearest whole number from 0 to 255, with halves going up. A WIF that's refused changes nothing in the editor, and one that opens is untitled.
- **Exporting.** An export leaves the draft, its name, its unsaved mark and undo as they were. It writes only to a name that's free, unless you've pressed `y` when asked about that name. A draft is refused as too large exactly when it's over a WIF's limits. That the text opens with the same threading, tie-up, treadling and yarns is checked on every export, before anything is written.
- **Unsaved changes.** If you have any, quitting with `q` or opening another draft asks first, and goes ahead only after a save or `d`, which discards them. The editor tells by its own copy of what was last opened or saved, and doesn't look at the file again.
- **Rescues.** A rescue writes text that reads back as the same draft, and only to a name that's free. It succeeds only if that write did, and gives up only after trying both places. It runs apart from the editor, which hands each draft over to it. On leaving, one rescue is tried exactly when that draft has unsaved changes and you didn't quit, and the editor isn't cut short unless they're safe.

It isn't proved that a command can't panic, which means to stop at a bug. Indexes, sums and each function's `require` lines are checked at run time where the compiler can't rule out a failure. If one fails during a key, the editor goes back to how it was before that key.

## What's only tested
None of the following is proved, and `stet test --scripts` runs its tests. A *plain model* is a second, simple version of a rule, which the tests compare the program with.

- **All that's on the screen,** including the cloth, the marks, the messages and the numbers in a question. Each square, the three grids and the warning are compared with a plain model on generated drafts, scrolled, on both faces, with the yarns and without. Other generated tests check that the question about a shaft or a treadle tells what a yes takes away, and that the unsaved mark and the reason for a failed save show with any name and screen width.
- **The contrast of marks.** It's measured in what the program sends to terminals with 16, 256 and 24-bit color, on random yarns, and on every color that can stand in for a yarn. The choice of that color is checked on a grid of yarns.
- **That each key runs its command,** and that answering a question goes on to do what it offered. Examples check each key, and `z` is compared with a plain model on generated drafts. Under generated keys, undo goes back through every draft.
- **Just where an edit, an undo or a redo leaves the cursor and the selection,** beyond what's proved above. Examples check that, and under generated keys the cursor stays on the screen.
- **Which file is used, and the editor's copy of what's saved,** along with whether a save notices that its file has changed, and opening drafts from earlier versions. Generated runs of editing, saving, opening and quitting are compared with a plain model, while another program changes the files and the disk fills up.
- **The write itself,** in a save, an export or a rescue. A crash while saving or exporting leaves the old file or the new one, and of two windows that write one file, the later has to ask.
- **Reading a WIF's text,** so it isn't proved that a WIF opens as the cloth that it describes, or that a damaged one is refused. Generated WIFs, rising and sinking, are compared with a plain model of the loom, and others have unclosed headings, lack sections or are cut short. Generated drafts are exported and opened again, and a script does that, and runs `z`, on the largest WIF.
- **The sections of an export that only other programs read.** No other weaving program has been tried.
- **Which folders and names a rescue uses.** Tests put obstacles and earlier rescues in either folder, and close three windows at once. A script also removes the folder and closes the terminal of the built program.
- **That a rescue comes in time,** which means that each draft is handed over before it's shown, that the rescue wakes when it should, and that no signal ends the program first. Generated runs of Ctrl-Cs and signals interrupt the editor while a key hangs, and while the rescue is being written. Scripts do the like to the built program, on large drafts. slow/busy.stet has the largest, and is run by hand.
