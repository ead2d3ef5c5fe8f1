# Reviews

## 2027-01-06, at f5937f9
I found one bug, in the rescue, and none in `z`.

### Bug: unsaved changes are lost if the terminal closes while the editor is busy
**Input.** This writes a lift plan of 5,000 ends and 5,000 picks on 32 shafts:

    import random
    random.seed(1)
    n = 5000
    print(f"[WEAVING]\nShafts=32\n[WARP]\nThreads={n}\n[WEFT]\nThreads={n}\n[THREADING]")
    for i in range(n): print(f"{i + 1}={i % 32 + 1}")
    print("[LIFTPLAN]")
    for i in range(n): print(f"{i + 1}=" + ",".join(str(s) for s in range(1, 33) if random.random() < 0.5))

Open it as a.wif, with a current folder and a home folder that can both be written. Press `c`, and wait for the `*`. Then send 100 more `c`s at once, as keys and not as a paste. Half a second later, close the terminal or send SIGTERM.

**Right answer.** recovered-1.draft has the changes, or at least those that the screen had shown. Rule 8 in NOTES.md says so, as does "If the terminal closes" in README.md.

**What it did.** It ended 5 seconds later, with no new file in either folder, and didn't print the draft. All the unsaved work was gone, including the first `c`. After SIGTERM it said only "stopped: the grace period after a signal ran out". That happened in 4 tries of 4. With 30 `c`s, the draft was rescued.

I saw the same loss in two other ways:
- Hold `c` to color a wide stripe on that draft, at 30 keys a second for 5 to 10 seconds, and close the window. In tmux, that lost the work in 2 tries of 5.
- With `n = 50000`, one key is enough. Press `>`, wait for the `*`, press `z`, and close the terminal half a second later. `c` does it too.

### For the owner to decide
Each of these follows a ticket or NOTES.md, but could hurt a weaver.
1. **`z` can't shrink the treadles of a sinking-shed lift plan.** Take a twill on shafts 1 to 4, with `Shafts=24`, `Rising Shed=no` and LIFTPLAN `1=1,2`, `2=2,3`, `3=3,4`, `4=1,4`. After `z` and `y` it has 4 shafts and still 24 treadles, and a second `z` says "There's nothing to drop." The conversion has every pick press treadles 5 to 24, which now lift nothing, and they take half the screen. Should a treadle that's tied to no remaining shaft go too?
2. **`z` asks about ties that nobody made.** The same twill as a sinking-shed tie-up, on 24 shafts and 24 treadles, has 8 ties in its file. `z` says "560 ties would be lost." Inverting the tie-up made all 560. This bears on the open question in NOTES.md.
3. **Some damaged WIFs open with no word about the damage.** An export that's cut off before `[TIEUP]` opens with no ties or treadling, though its CONTENTS lists both. The float warnings are the only sign. If `[WARP COLORS` lacks its `]` and follows an ignored section such as NOTES, a red end opens as indigo, with no sign at all. Should rule 11 have these refused?
4. **Undo's memory has no limit.** Coloring 500 ends one at a time, in a lift plan of 2,000 by 4,000, took the editor from 8 MB to 400 MB. On a twill of 100,000 by 100,000, 300 presses took it to 2.9 GB.
5. **Quitting doesn't notice that the saved file has been replaced.** Save, let another program overwrite the file, and press `q`. It leaves without asking, though the editor had the only copy.

### What I tried with no fault found
I read the code and its claims, and typed into the built program in a terminal.
- The ticket's seven cases, and `z` twice, undone and redone.
- 300 random WIFs with gaps, threads on none and several treadles to a pick, against a model of my own. It checked the number of ties in `z`'s question, the export after `z`, `u` and `U`, and a round of jumps across those keys.
- 100,000 ends and picks on 256 shafts: opening, `z`, saving, exporting and reopening (files of about 100 MB), and a rescue while idle.
- Drafts that are empty, cut short or doubled, a doubled WIF, and a WIF with a section's name in its notes.
- Saving after the file was replaced or removed, two windows on one file, and saving over the file that's about to be opened.
- Links, a pipe and a folder named .wif, odd file names, a paste, Ctrl-C in a dialog, and screens down to 1 by 1.

I didn't measure the marks' contrast, or try another weaving program's files.
