# Reviews

## 2027-01-06, at f5937f9
I found one bug, in the rescue, and none in `z`.

### Bug: unsaved changes are lost if the terminal closes while the editor is busy
**Input.** This writes a lift plan of 5,000 ends and 5,000 picks on 32 shafts:

    import random
    random.seed(1)
    n = 5000
    print(f"[WEAVING]\nShafts=32\n[WARP]\nThreads={n}\n[WEFT]\nThreads={n}\n[THREADING]")
    for i in range(n): print(f"{i + 1}={i % 32 + 1}")
    print("[LIFTPLAN]")
    for i in range(n): print(f"{i + 1}=" + ",".join(str(s) for s in range(1, 33) if random.random() < 0.5))

Open it as a.wif, with a current folder and a home folder that can both be written. Press `c`, and wait for the `*`. Then send 100 more `c`s at once, as keys and not as a paste. Half a second later, close the terminal or send SIGTERM.

**Right answer.** recovered-1.draft has the changes, or at least those that the screen had shown. Rule 8 in NOTES.md says so, as does "If the terminal closes" in README.md.

**What it did.** It ended 5 seconds later, with no new file in either folder, and didn't print the draft. All the unsaved work was gone, including the first `c`. After SIGTERM it said only "stopped: the grace period after a signal ran out". That happened in 4 tries of 4. With 30 `c`s, the draft was rescued.

I saw the same loss in two other ways:
- Hold `c` to color a wide stripe on that draft, at 30 keys a second for 5 to 10 seconds, and close the window. In tmux, that lost the work in 2 tries of 5.
- With `n = 50000`, one key is enough. Press `>`, wait for the `*`, press `z`, and close the terminal half a second later. `c` does it too.

### For the owner to decide
Each of these follows a ticket or NOTES.md, but could hurt a weaver.
1. **`z` can't shrink the treadles of a sinking-shed lift plan.** Take a twill on shafts 1 to 4, with `Shafts=24`, `Rising Shed=no` and LIFTPLAN `1=1,2`, `2=2,3`, `3=3,4`, `4=1,4`. After `z` and `y` it has 4 shafts and still 24 treadles, and a second `z` says "There's nothing to drop." The conversion has every pick press treadles 5 to 24, which now lift nothing, and they take half the screen. Should a treadle that's tied to no remaining shaft go too?
2. **`z` asks about ties that nobody made.** The same twill as a sinking-shed tie-up, on 24 shafts and 24 treadles, has 8 ties in its file. `z` says "560 ties would be lost." Inverting the tie-up made all 560. This bears on the open question in NOTES.md.
3. **Some damaged WIFs open with no word about the damage.** An export that's cut off before `[TIEUP]` opens with no ties or treadling, though its CONTENTS lists both. The float warnings are the only sign. If `[WARP COLORS` lacks its `]` and follows an ignored section such as NOTES, a red end opens as indigo, with no sign at all. Should rule 11 have these refused?
4. **Undo's memory has no limit.** Coloring 500 ends one at a time, in a lift plan of 2,000 by 4,000, took the editor from 8 MB to 400 MB. On a twill of 100,000 by 100,000, 300 presses took it to 2.9 GB.
5. **Quitting doesn't notice that the saved file has been replaced.** Save, let another program overwrite the file, and press `q`. It leaves without asking, though the editor had the only copy.

### What I tried with no fault found
I read the code and its claims, and typed into the built program in a terminal.
- The ticket's seven cases, and `z` twice, undone and redone.
- 300 random WIFs with gaps, threads on none and several treadles to a pick, against a model of my own. It checked the number of ties in `z`'s question, the export after `z`, `u` and `U`, and a round of jumps across those keys.
- 100,000 ends and picks on 256 shafts: opening, `z`, saving, exporting and reopening (files of about 100 MB), and a rescue while idle.
- Drafts that are empty, cut short or doubled, a doubled WIF, and a WIF with a section's name in its notes.
- Saving after the file was replaced or removed, two windows on one file, and saving over the file that's about to be opened.
- Links, a pipe and a folder named .wif, odd file names, a paste, Ctrl-C in a dialog, and screens down to 1 by 1.

I didn't measure the marks' contrast, or try another weaving program's files.

## 2027-01-06, at d499b5b
I looked where the review above didn't, and found one more bug in the rescue and a small one in a message. The code hasn't changed, so that review's bug still stands.

### Bug: one Ctrl-C too many loses the unsaved changes
**Input.** Open the lift plan of 5,000 by 5,000 from the review above, in a folder that can be written. Press `>`, and wait for the `*`. Send ten `c`s at once, which is about a second's work. While the editor is busy with those, hold Ctrl-C (30 a second) until it ends.

For a case that fails every time, start with no file, and press `a`, `m` 13 times, Tab twice, `a`, and `m` 13 times. That makes 57,345 ends and picks. Wait until the editor is idle, and then hold Ctrl-C.

**Right answer.** recovered-1.draft has the changes, and the parting message names it. NOTES.md says that Ctrl-C in a dialog leaves at once, and that unsaved changes then go to the first free recovered-N.draft, or else are printed. Rule 6 says that they're never thrown away without asking, and nobody pressed `d`.

**What it did.** It left the screen and died of SIGINT, with no recovered-1.draft, no message and no printed draft. Sometimes it left a hidden `.recovered-1.draft.….saving~`, which was cut short in some tries.

| Draft | Ctrl-C | Lost |
|-|-|-|
| The lift plan, busy | held | 10 of 40 |
| The lift plan, busy | tapped 5 times a second | 3 of 60 |
| The lift plan, busy | exactly twice | 0 of 20 |
| 57,345 by 57,345, idle | held | 8 of 8 |
| A twill of 100,000 by 100,000, idle | held | 15 of 15 |
| Twills of up to 20,000 by 20,000, and the lift plan, idle | held | none |

This isn't the 5 seconds of the earlier bug. The danger lasts from a few milliseconds after the second Ctrl-C on the starting twill, to about 70 on the largest twill. Closing the terminal or sending SIGTERM in that moment loses the work too, which is against rule 8. On the largest twill, 30 ms after the second Ctrl-C, each did so in 5 tries of 5.

### Small bug: two messages run together, and the second is cut off
**Input.** At 80 columns, start on towel.draft, with a sinking-shed WIF in the folder that has several treadles on a pick. Press `>`, choose the WIF with `o`, and answer `s`.

**Right answer.** The bottom line says which conversion was made, as it does in full when nothing needs saving.

**What it did.** It said `Saved towel.draft.The WIF has a sinking shed, so it's now a lift plan of the sh…`. A refusal is run together in the same way: `Saved towel.draft.Not opened: [THREADING] 4 has 5, which isn't from 1 to 4 (a.w…`. Nothing is lost.

### For the owner to decide
1. **`weave towel` doesn't open what was saved as "towel".** Saving adds .draft, and the command line doesn't. So it starts a fresh twill and says "This file is new." Then `s` writes a second file, `towel`, which `o` never lists. Should the command line add .draft too?
2. **Exporting over the WIF that was opened drops all that the editor ignores,** such as its NOTES. The question says only "a.wif is already there." Should it say what would go?
3. **A whole WIF can be refused with a misleading reason.** With carriage returns alone for line ends, or in UTF-16, it gets "[WEAVING] Shafts is missing", though the weaver can see Shafts in the file. With a DOS end-of-file byte (1A), it's refused for a line that looks empty.
4. **A WIF's CONTENTS isn't heeded.** If it says `TREADLING=false` and `LIFTPLAN=true`, and both sections have picks, the treadling's cloth opens with no word. That follows the ticket.
5. **On a screen 12 rows tall, `o` can open a file that isn't in sight.** With 30 files, End chooses the last, but the list stops two short of it. At 14 rows it's shown.

### What I tried with no fault found
All of it was with the built program, in a terminal.
- The rescue under an interactive shell: closing the window, Ctrl-Z and then closing, `exit`, `kill %1`, `bg` or `fg`, each of SIGINT, SIGQUIT, SIGHUP and SIGTERM, and two signals close together.
- The marks' contrast, in what's sent for 4,000 random yarns. The lowest was 4.69 with 16 colors, 4.60 with 256 and 4.58 with 24-bit. I also looked at NO_COLOR, and at TERM empty, dumb, vt100 and linux.
- 25 drafts saved by the editor as it was at 15e23f7, before several treadles. Each opened and saved again with the same contents.
- 80 runs of 1,000 random keys, with dialogs, pastes and resizing. None panicked or hung.
- Saving outside the current folder, through a link there, into a missing folder, and under a name of 255 bytes. A saved file keeps its permissions. File names in Latin-1, or with an escape in them, are listed safely.
- Speed with 256 shafts, with 100,000 different yarns, and on lopsided drafts. A move took under 0.4 seconds. An edit to a lift plan of 5,000 by 5,000 took README.md's tenth of a second on 32 shafts, and half a second on 256.
- The question about a shaft on small screens, and that Esc in the help keeps the place among the floats.

I had no files from another weaving program, and couldn't try a full disk or a file that I may not write.
