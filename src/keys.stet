// What each key does while no dialog is open.
import extra/term_ui as ui
import extra/tui { Key }
import ./app { App }
import ./draft { Loss }
import ./editor { Editor }
import ./storage { DraftFile }

// The help, as two columns of keys and what they do. A row with no keys is a heading.
pub const help: [List<(Text, Text)>; 2] = [
  [
    ("", "Moving"),
    ("arrows, hjkl", "move (with Shift, by 8)"),
    ("Tab", "next grid (Shift: back)"),
    ("Home End", "first or last thread"),
    ("", "Editing"),
    ("Space", "toggle the square"),
    ("t", "press, release a treadle"),
    ("1-9 0", "type a shaft or treadle"),
    ("i x", "insert, delete threads"),
    ("v a Esc", "select, all, none"),
    ("r", "repeat  123 → 123123"),
    ("m", "mirror  123 → 12321"),
    ("f", "flip    123 → 321"),
    ("u U", "undo, redo"),
    ("", "Loom"),
    ("> <", "more, fewer shafts"),
    (") (", "more, fewer treadles"),
    ("z", "drop all the unused ones"),
  ],
  [
    ("", "Color"),
    ("c", "color the threads"),
    ("[ ]", "choose a yarn"),
    ("y p", "type one, pick one up"),
    ("w", "weave only, no yarns"),
    ("", "Floats"),
    ("+ -", "longest acceptable"),
    ("n N", "next, previous float"),
    ("b", "turn the cloth over"),
    ("┃ ━", "warp, weft on this face"),
    ("┆ ╌", "on the other face"),
    ("", "Drafts"),
    ("o", "open a draft or a WIF"),
    ("s S", "save, save as"),
    ("e", "export as WIF"),
    ("q", "quit"),
  ],
]

pub fn handle(edit app: App) {
  // No key gives up any work by itself. That takes an answer in a dialog.
  claim before App.depart(left, _) { left.editor.draft == left.baseline.value }
  claim before Editor.remove_slot(_, _, agreed) { agreed == Loss {} }
  claim before Editor.drop_unused(_, agreed_ties) { agreed_ties == 0 }
  claim before DraftFile.save(_, _, may_replace) { not may_replace }
  claim storage.export never called

  ui.intercept_keys(_ => {
    app.notice.clear()
    false
  })

  movement(edit app.editor)
  editing(edit app.editor) catch refusal { app.say(refusal.message) }
  if is_typed('>') { app.editor.add_slot(:warp) }
  if is_typed('<') { app.remove_slot(:warp) }
  if is_typed(')') { app.editor.add_slot(:weft) }
  if is_typed('(') { app.remove_slot(:weft) }
  if is_typed('z') { app.drop_unused() }
  if is_typed('b') { app.look.face = app.look.face.other() }
  if is_typed('w') { app.look.shows_yarns = not app.look.shows_yarns }
  if is_typed('y') { app.ask(:yarn) }
  if is_typed('?') { app.ask(:help) }
  if is_typed('o') { app.choose_draft() }
  if is_typed('s') { app.save() }
  if is_typed('S') { app.ask(:file_name(none)) }
  if is_typed('e') { app.ask(:export_name) }
  if is_typed('q') { app.request(:quit) }

  // In a dialog, Ctrl-C is left to interrupt the program, so pressing it twice always gets out.
  asks_first = app.is_modified() and app.dialog is none
  if asks_first and ui.is_pressed(:char('c'), mods: :ctrl) { app.request(:quit) }
}

pub fn is_typed(letter: Char) -> Bool { ui.is_pressed(:char(letter)) }

table Direction | arrow: Key | letter: Char | capital: Char | columns: Int | rows: Int {
  left          | :left      | 'h'          | 'H'           | -1           | 0
  down          | :down      | 'j'          | 'J'           | 0            | 1
  up            | :up        | 'k'          | 'K'           | 0            | -1
  right         | :right     | 'l'          | 'L'           | 1            | 0
}

const leap = 8

fn movement(edit editor: Editor) {
  for way in Direction.all {
    if ui.is_pressed(way.arrow) or is_typed(way.letter) { editor.move(way.columns, way.rows) }
    if ui.is_pressed(way.arrow, mods: :shift) or is_typed(way.capital) {
      editor.move(leap * way.columns, leap * way.rows)
    }
  }

  if ui.is_pressed(:home) { editor.go_to_edge(is_last: false) }
  if ui.is_pressed(:end) { editor.go_to_edge(is_last: true) }
  if ui.is_pressed(:tab) { editor.switch_grid(1) }
  if ui.is_pressed(:tab, mods: :shift) { editor.switch_grid(-1) }
}

fn editing(edit editor: Editor) {
  if is_typed(' ') or ui.is_pressed(:enter) { editor.toggle() }
  if is_typed('t') { editor.toggle_treadle() }
  for slot, digit in "1234567890".char_list() {
    if is_typed(digit) { editor.type_slot(slot) }
  }

  if is_typed('v') { editor.toggle_selecting() }
  if is_typed('a') { editor.select_all() }
  if ui.is_pressed(:escape) { editor.deselect() }
  if is_typed('r') { editor.repeat() }
  if is_typed('m') { editor.mirror() }
  if is_typed('f') { editor.flip() }
  if is_typed('i') { editor.insert() }
  if is_typed('x') or ui.is_pressed(:delete) { editor.delete() }
  if is_typed('c') { editor.color() }
  if is_typed('p') { editor.pick_up_yarn() }
  if is_typed('[') { editor.switch_yarn(-1) }
  if is_typed(']') { editor.switch_yarn(1) }
  if is_typed('+') or is_typed('=') { editor.adjust_max_float(1) }
  if is_typed('-') { editor.adjust_max_float(-1) }
  if is_typed('n') { editor.jump(:forward) }
  if is_typed('N') { editor.jump(:backward) }
  if is_typed('u') { editor.undo() }
  if is_typed('U') { editor.redo() }
}
