// These tests move, edit, select, color and undo by typing into the whole view.
import system { FakeDisk }
import ./bench {
  Bench, draft_after, end, escape, home, left, screen_after, shift_tab, threaded, twill, up,
}
import ./draft { Draft, Side }
import ./helpers { draft_of, drawdown, treadled }
import ./patterns { twill_ties }

with Fs, Disk, FileInfo, FileControl = FakeDisk.new()

test "the threading is numbered leftward and upward, as it's drawn" {
  expect screen_after("").contains("Threading: end 1 of 4, shaft 1")
  expect screen_after("{left}{left}{up}").contains("Threading: end 3 of 4, shaft 2")
  expect screen_after("hhklj").contains("Threading: end 2 of 4, shaft 1")
}

test "the cursor stops at a grid's edge, or one thread past the last" {
  expect screen_after("lj").contains("end 1 of 4, shaft 1")
  expect screen_after("HK").contains("end 5 (new), shaft 4")
  expect screen_after("\t\tJL").contains("pick 5 (new), treadle 4")
  expect screen_after("H{shift_tab}J").contains("Cloth: end 4, pick 4")
}

test "Tab goes round the grids, and keeps the row or column that they share" {
  expect screen_after("hkk\t").contains("Tie-up: treadle 1, shaft 3")
  expect screen_after("hkk\tl\t").contains("Treadling: pick 1 of 4, treadle 2")
  expect screen_after("hkk\tl\tjj\t").contains("Cloth: end 2, pick 3")
  expect screen_after("hkk\tl\tjj\t\t").contains("Threading: end 2 of 4, shaft 3")
}

test "Home and End go to the first and last thread" {
  expect screen_after("k{end}").contains("end 4 of 4, shaft 2")
  expect screen_after("k{end}{home}").contains("end 1 of 4, shaft 2")
  expect screen_after("\t{end}").contains("treadle 4, shaft 4")
}

test "Space clears a filled square, and moves a thread to an empty one" {
  expect draft_after(" ") == draft_of(".234", twill_ties, "1234")
  expect draft_after("  ") == twill()
  expect draft_after("kk ") == draft_of("3234", twill_ties, "1234")
  expect draft_after("\t\tj ") == draft_of("1234", twill_ties, "1134")
}

fn twill_on(treadling: Str) -> Draft { treadled("1234", twill_ties, treadling) }

test "t presses or releases one treadle, and leaves the others" {
  expect draft_after("\t\tlt") == twill_on("12 2 3 4")
  expect draft_after("\t\tLtht") == twill_on("134 2 3 4")
  expect draft_after("\t\tltht") == twill_on("2 2 3 4")
  expect draft_after("\t\tt") == twill_on(". 2 3 4") and draft_after("\t\ttt") == twill()
  expect draft_after("\t\tJtlt") == twill_on("1 2 3 4 12")
}

test "t works only in the treadling" {
  keys = each("t", "\tt", "{shift_tab}t")
  expect screen_after(keys).contains("That works in the treadling") and draft_after(keys) == twill()
}

test "Space releases one of several treadles, and otherwise it or a digit leaves one alone" {
  expect draft_after("\t\tltlth ") == twill_on("13 2 3 4")
  expect draft_after("\t\tltl ") == twill_on("3 2 3 4")
  expect draft_after("\t\tlt2") == twill_on("2 2 3 4")
}

test "a pick on two treadles weaves, repeats and undoes like any other" {
  var bench = Bench.new(patterns.first_draft())
  expect bench.press("\t\tlt").contains("Treadling: pick 1 of 8, treadle 2, on 1+2 ")
  pressed = bench.app.editor.draft
  expect drawdown(pressed).starts_with("###.###. ")
  _ = bench.press("r")
  expect bench.app.editor.draft == treadled("12341234", twill_ties, "12 12 2 3 4 1 2 3 4")
  _ = bench.press("u")
  expect bench.app.editor.draft == pressed
  expect bench.press("h ").contains("pick 1 of 8, treadle 1, on 2 ")
  expect bench.press("ull ").contains("pick 1 of 8, treadle 3, on 3 ")
}

test "however many treadles a pick has, the screen lists them all" {
  count = each(2, 5, 6, 7, 24, 40, 256)
  screen = screen_after("{")".repeat(max(count - 4, 0))}\t\t{"lt".repeat(count - 1)}")
  all = List.filled_by(count, treadle => "{treadle + 1}")
  below = screen.cut_text("\nOn ").1 else ""
  expect screen.contains(", on {all.join("+")} ")
    or below.words().list().join(" ") == all.join(", ")
  expect screen.contains("pick 1 of 4, treadle {count}") and screen.contains("Untitled")
}

test "Space ties and unties a treadle" {
  expect draft_after("\tl kk ") == draft_of("1234", "##.. ##.. ..## #..#", "1234")
}

test "digits thread one end after another, and add ends past the last" {
  expect draft_after("432123") == draft_of("432123", twill_ties, "1234")
  expect draft_after("\t\tJ32") == draft_of("1234", twill_ties, "123432")
  expect draft_after("H ") == draft_of("12341", twill_ties, "1234")
}

test "each digit has its own shaft, and 0 is the tenth" {
  slots = draft_after(">>>>>>1234567890").ends.flat_map(thread => thread.slots.list())
  expect slots == [0, 1, 2, 3, 4, 5, 6, 7, 8, 9]
}

test "Enter, Delete and = do what Space, x and + do" {
  for (other, usual) in [("\r", " "), ("\x1b[3~", "x"), ("=", "+")] {
    expect draft_after(other) == draft_after(usual) and draft_after(other) != twill()
  }
}

test "a key that can't work says why, until the next one" {
  expect screen_after("5").contains("doesn't have that shaft") and draft_after("5") == twill()
  expect screen_after("\t1").contains("works in the threading")
  expect screen_after("{shift_tab} ").contains("The cloth follows")
  expect screen_after("u").contains("nothing to undo")
  expect not screen_after("uh").contains("nothing to undo")
}

test "undo and redo go one change at a time, and take the cursor there" {
  expect draft_after("43u") == draft_of("4234", twill_ties, "1234")
  expect draft_after("43uu") == twill()
  expect draft_after("43uuUU") == draft_of("4334", twill_ties, "1234")
  expect screen_after("h4\t\tu").contains("Threading: end 2 of 4")
}

test "a new change ends what could be redone, and a key that changes nothing doesn't" {
  expect screen_after("4u3U").contains("nothing to redo")
  expect draft_after("4u1U") == draft_of("4234", twill_ties, "1234")
}

test "a selection reaches from where it began to the cursor, in either direction" {
  expect screen_after("hvhh").contains("ends 2 to 4 selected")
  expect screen_after("hhvl").contains("ends 2 to 3 selected")
  expect screen_after("hvH").contains("ends 2 to 4 selected")
  expect screen_after("\t\ta").contains("picks 1 to 4 selected")
  expect screen_after("vh").contains("░░")
  for key in ["v", escape, "\t\t", "i", "1"] {
    expect not screen_after("vh{key}").contains("selected")
  }
}

test "each r adds one more copy of the selection" {
  expect draft_after("hvhr") == threaded("123234")
  expect draft_after("hvhrr") == threaded("12323234")
  expect draft_after("rr") == threaded("111234")
  expect draft_after("\t\tar") == draft_of("1234", twill_ties, "12341234")
}

test "m mirrors the selection about its last thread, and f flips it in place" {
  expect draft_after("am") == threaded("1234321")
  expect draft_after("vhhm") == threaded("123214")
  expect draft_after("vhmr") == threaded("12112134")
  expect draft_after("hvhhf") == threaded("1432")
  expect draft_after("\t\tam") == draft_of("1234", twill_ties, "1234321")
  expect screen_after("m").contains("Select two threads or more")
}

test "holding m down stops doubling the draft, and says why" {
  side = each(Side.all)
  var bench = Bench.new(twill())
  _ = bench.press(if side is :warp { "a" } else { "\t\ta" })
  for _ in 0..30 {
    _ = bench.press("m")
    expect bench.app.editor.draft.threads(side).size <= 100_000
  }

  expect bench.app.editor.draft.threads(side).size == 98_305
  expect bench.press("").contains("more than 100,000")
}

test "copies can reach 100,000 threads, and single threads can be added past that" {
  (keys, ends) =
    each(("vhr", 100_000), ("vhhr", 99_998), ("vhhm", 100_000), ("vhhhm", 99_998), ("iii", 100_001))
  var bench = Bench.new(threaded("12".repeat(49_999)))
  _ = bench.press(keys)
  expect bench.app.editor.draft.ends.size == ends
}

test "threads can be inserted and deleted, down to the last one" {
  expect draft_after("hi") == threaded("1.234")
  expect draft_after("Hi") == threaded("1234.")
  expect draft_after("hvhx") == threaded("14")
  expect draft_after("{end}xxxx") == threaded("1")
  expect screen_after("ax").contains("at least one end") and draft_after("ax") == twill()
  expect screen_after("Hx").contains("no thread here")
}

test "undo takes back a whole repeat, and drops a selection that may no longer fit" {
  expect draft_after("aru") == twill()
  expect not screen_after("aru").contains("selected")
}

fn yarn_names(draft: Draft, side: Side) -> Text {
  draft.threads(side).map(thread => thread.yarn.name()).join(" ")
}

test "c colors the selection, or one thread after another" {
  expect yarn_names(draft_after("hcc"), :warp) == "indigo madder madder indigo"
  expect yarn_names(draft_after("hcc"), :weft) == "natural natural natural natural"
  expect yarn_names(draft_after("\t\tvjj[c"), :weft) == "rust rust rust natural"
  expect drawdown(draft_after("ac")) == drawdown(twill())
}

test "past the last thread, there's nothing to color, pick up or select" {
  var bench = Bench.new(patterns.first_draft())
  expect bench.press("{end}c").contains("end 9 (new)")
  for key in ["c", "p", "v"] {
    expect bench.says(key) == "There's no thread here yet. Space or a digit adds one."
  }

  expect bench.press("").starts_with("Untitled *") and bench.press("u").starts_with("Untitled  ")
}

test "a thread keeps its yarn when it's moved, repeated or mirrored" {
  expect yarn_names(draft_after("cl3"), :warp) == "madder indigo indigo indigo"
  expect yarn_names(draft_after("cvlmr"), :warp)
    == "madder indigo madder madder indigo madder indigo indigo"
}

test "the shelf goes round, and a yarn can be picked up from a thread" {
  expect screen_after("[[[[").contains("charcoal") and screen_after("[[[[]").contains("natural")
  expect screen_after("p").contains("indigo")
}

test "any color can be typed, and stays on the shelf while the draft uses it" {
  expect yarn_names(draft_after("y#123456\rc"), :warp) == "#123456 indigo indigo indigo"
  expect screen_after("y#123456\rc][").contains("#123456")
  expect screen_after("ytweed\r").contains("│ That isn't a color")
  expect yarn_names(draft_after("ysalmon{escape}c"), :warp) == "madder indigo indigo indigo"
}
