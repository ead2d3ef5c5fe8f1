# weave

A handweaving draft editor for the terminal. Edit the threading, tie-up and treadling, and the cloth redraws in color, with every float that's longer than your limit marked on it.

    stet build
    tmp/main towel.draft

That opens towel.draft, or starts on a 2/2 twill if there's no such file yet. The name is optional. It looks best in a terminal with 24-bit color, of 80 by 24 or more.

## The screen
The threading is at the top and reads from right to left, the tie-up is in the corner, and the treadling runs down the right side. Your draft is one repeat. It's echoed faintly to fill the screen, so you can see where the repeats join.

A float that's too long has a line along it, in black or white to suit the yarn: `┃` for warp and `━` for weft if it's on the face that you're looking at, and `┆` or `╌` if it's on the other. The one that you've jumped to is drawn with `◆`.

| Keys | |
|-|-|
| arrows or `hjkl`, Home, End | Move. With Shift, an arrow or a letter moves by 8 |
| Tab, Shift-Tab | Go to the next or the previous grid |
| Space | Toggle a square. One past the last thread, it adds a thread |
| `1` to `9`, `0` | Put this thread on that shaft or treadle (`0` is 10), and go on to the next |
| `v`, `a`, Esc | Select from here, select all, select nothing |
| `r`, `m`, `f` | Repeat (123 → 123123), mirror (12321) or flip (321) the selection |
| `i`, `x` | Insert a thread, delete threads |
| `c`, `[` `]`, `y`, `p` | Color threads, choose a yarn, type any color, pick one up from a thread |
| `+` `-`, `n` `N` | Set the longest acceptable float, jump to the next or the previous offender |
| `b`, `w` | See the back, see the weave without its yarns |
| `>` `<`, `)` `(` | More or fewer shafts, more or fewer treadles |
| `u`, `U` | Undo, redo |
| `o`, `s`, `S` | Open a ready-made or a saved draft, save, save as |
| `?`, `q` | Help, quit |

To try it, press `a` and `m` on the twill, which mirrors the whole threading. Four floats appear where the repeats join, since the first and last ends are now both on shaft 1. `n` jumps to one. Tab, End and `x` delete the last end, and they're gone.

## What's proved
- The warp is on top exactly where the pressed treadle lifts its shaft, and the back shows the other yarn.
- In cloth that repeats for ever, every stretch of an end or a pick that's longer than the limit is found, on either face and across the join. Everything that's found is such a float, with its true start, length and face.
- Removing a shaft or a treadle with no loss agreed to changes no thread and no tie. If you do agree, all the work on the other shafts and treadles is kept.
- Repeating, mirroring, flipping, coloring or deleting a range of threads gives just the threads that it should, and changes nothing else in the draft.
- Undoing a change brings back the draft from before it, and redoing it brings back the one from after.
- The text that's saved for a draft reads back as the same draft, and no draft has a thread on a shaft or a treadle that isn't there.

## What's only tested
- All that's between those rules and the terminal: what each key does, which threads are selected, where squares and marks are drawn, and that marks contrast with the yarn.
- The one-line helpers that the claims share with the code, which tell warp from weft and say whether a thread fits the loom.
- The counts of floats, and that jumping visits each of them once.
- The numbers in the question about removing a shaft or a treadle, and undoing many changes in a row.
- Files: that you're asked before changes are dropped or a file is replaced, that a crash while saving leaves the old draft or the new one, and that unsaved changes are rescued if the terminal closes.
