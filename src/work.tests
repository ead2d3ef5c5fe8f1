// Neither unsaved changes nor a file is thrown away without asking. These tests edit, save, open
// and quit in any order, while another program changes the files and the disk fills up. After each
// step, they compare the screen, the draft and every file with a plain model.
import random
import system { FakeDisk }
import ./app { App }
import ./bench { Bench, down, end, escape }
import ./draft { Draft }
import ./patterns
import ./status
import ./storage

with Fs, Disk, FileInfo, FileControl = FakeDisk.new()

const ctrl_c = "\x03"
const plenty = 1 << 40

type Contents = draft(Draft) | junk
type Goal = stay | quit | ready_made(Size) | file(Text)
type Question = nothing | unsaved | name(typed: Text) | replace(Text) | list(List<Goal>, row: Size)

// The turns that a long run has to take, or else it has shown little.
type Event =
  | saved
  | not_saved
  | replaced
  | changed_by_another
  | discarded
  | saved_on_the_way
  | opened
  | not_opened
  | quit
  | interrupted

data Model {
  draft: Draft,
  // The draft as it was opened or last saved.
  kept: Draft,
  name: Text? = none,
  // What that file held when the editor last read or wrote it.
  seen: Contents? = none,
  question: Question = :nothing,
  // What's to follow once the changes are saved or discarded.
  goal: Goal = :stay,
  ending: Event? = none,
  files: Map<Text, Contents> = Map(),
  is_disk_full: Bool = false,
  events: Set<Event> = Set(),
}

fn Model.on_disk(self, name: Str) -> Contents? { copy try @files.get(name) }

fn Model.begin(edit self, draft: Draft) { (@draft, @kept) = (draft, draft) }

fn Model.leave(edit self) {
  @question = :nothing
  match @goal {
    :stay => {}
    :quit => @ending = :quit
    :ready_made(which) => {
      if @seen is not none { (@name, @seen) = (none, none) }
      @begin(patterns.all[which].draft())
    }
    :file(name) => if @on_disk(name) is some(:draft(draft)) {
      (@name, @seen) = (name, Contents.draft(draft))
      @begin(draft)
      @events.add(:opened)
    } else {
      @events.add(:not_opened)
    }
  }
}

fn Model.ask_to_leave(edit self, goal: Goal) {
  @goal = goal
  if @draft == @kept { @leave() } else { @question = :unsaved }
}

fn Model.write(edit self, name: Str) {
  @question = :nothing
  @events.add(
    if @is_disk_full { :not_saved } else if @goal is :stay { :saved } else { :saved_on_the_way }
  )
  if @is_disk_full { return }
  @files[name] = :draft(@draft)
  (@name, @seen, @kept) = (name, Contents.draft(@draft), @draft)
  @leave()
}

fn Model.save(edit self) {
  name = @name else {
    @question = :name("")
    return
  }

  if @on_disk(name) == @seen { return @write(name) }
  @question = :replace(name)
  @events.add(:changed_by_another)
}

fn Model.command(edit self, key: Str) {
  @goal = :stay
  if key == "s" { @save() }
  if key == "S" { @question = :name("") }
  if key == "q" or key == ctrl_c { @ask_to_leave(:quit) }
  if key == "o" {
    ready_made = List.filled_by(patterns.all.size, which => Goal.ready_made(which))
    @question = :list(ready_made + @files.keys().sorted().map(name => Goal.file(name)), 0)
  }
}

fn Model.press(edit self, key: Str) {
  if key == ctrl_c and (@question is not :nothing or @draft == @kept) {
    @ending = :interrupted
    return
  }

  if key == escape { @question = :nothing }
  question = @question
  match question {
    :nothing => @command(key)
    :unsaved => if key == "s" {
      @save()
    } else if key == "d" {
      @events.add(:discarded)
      @leave()
    }
    :name(typed) => if key == "\r" and not typed.is_empty() {
      name = "{typed}.draft"
      if @files.has(name) { @question = :replace(name) } else { @write(name) }
    } else if key[0] > ' ' {
      @question = :name(typed + key)
    }
    :replace(name) => if key == "y" {
      @events.add(:replaced)
      @write(name)
    } else if key == "n" {
      @question = :nothing
    }
    :list(goals, row) => {
      if key == down { @question = :list(goals, min(row + 1, goals.size - 1)) }
      if key == end { @question = :list(goals, goals.size - 1) }
      if key == "\r" { @ask_to_leave(goals[row]) }
    }
  }
}

const edits: List<Text> = ["1", "2", "\r", "r", "x", "c", "+", "u", "U"]
const commands: List<Text> = ["s", "S", "o", "q", ctrl_c]
const any_key: List<Text> = edits + commands + ["d", "y", "n", escape, down, end]

// Few names are typed, so that they often clash.
fn Model.likely_keys(self) -> List<Text> {
  match @question {
    :nothing => ["r", "+", "u", "s", "s", "S", "o", "o", "q"]
    :unsaved => ["s", "s", "d", escape]
    :name(typed) => if typed.is_empty() { ["y", "z"] } else { ["\r"] }
    :replace(_) => ["y", "y", "n"]
    :list(_, _) => [end, "\r"]
  }
}

fn Contents.bytes(self) -> List<u8> {
  if self is :draft(draft) { storage.encode(draft).into_bytes() } else { copy "junk".bytes }
}

fn Model.meddle(edit self, choice: Int) {
  name = if choice % 2 == 0 { "z.draft" } else { "y.draft" }
  action = choice / 2 % 8
  @is_disk_full = action == 7
  Fs.free_bytes = if @is_disk_full { 0 } else { plenty }
  if action < 3 {
    contents: Contents = if action == 2 { :junk } else { :draft(patterns.all[action].draft()) }
    Fs.files[name] = contents.bytes()
    @files[name] = contents
  } else if action == 3 {
    _ = Fs.files.swap_remove(name)
    _ = @files.swap_remove(name)
  }
}

fn check(model: Model, edit bench: Bench) {
  expect Fs.files == Map.of(model.files.entry_list(), file => (file.key, file.value.bytes()))
  expect bench.app.editor.draft == model.draft
  expect bench.session.has_quit() == (model.ending is not none)

  // session.stet decides from these two whether there are changes to rescue.
  expect bench.app.has_quit == (model.ending == :quit)
  expect bench.app.is_modified() == (model.draft != model.kept)
  if model.ending is not none { return }

  // A dialog may cover the title, so that isn't read from the screen.
  star = if model.draft == model.kept { "" } else { " *" }
  expect status.title(bench.app) + status.unsaved_mark(bench.app)
    == "{model.name else "Untitled"}{star}"

  screen = bench.press("")
  expect screen.contains("Save your changes?") == (model.question is :unsaved)
  expect screen.contains("Save as") == (model.question is :name(_))
  expect screen.contains("Replace the file?") == (model.question is :replace(_))
  expect screen.contains("Open a draft") == (model.question is :list(_, _))
  if model.question is :replace(name) { expect screen.contains("│ {name} ") }
}

// A small screen is quicker to draw.
fn small_bench() -> Bench {
  var bench = Bench.new(patterns.first_draft())
  bench.session.resize((80, 10))
  bench
}

// Starts the editor again, on the same disk. It may be given a name that isn't there yet.
fn restart(edit model: Model, edit bench: Bench, is_named: Bool) {
  (model.name, model.seen, model.ending) = (none, none, none)
  model.question = :nothing
  model.begin(patterns.first_draft())
  bench = small_bench()
  if is_named and not model.files.has("z.draft") {
    model.name = "z.draft"
    bench.app = App.new(model.draft, storage.open("z.draft", "z.draft").0)
  }
}

fn press(edit model: Model, edit bench: Bench, key: Str) {
  _ = bench.press(key)
  if model.question is :nothing {
    // What an edit does is checked elsewhere. A y that answers no question opens the yarn dialog.
    if edits.has(key) { model.draft = bench.app.editor.draft }
    if key == "y" { _ = bench.press(escape) }
  }

  model.press(key)
}

type Kind = likely_key | any_key | meddling

fn play(steps: [(Kind, u8)]) -> Set<Event> {
  Fs.files.clear()
  Fs.free_bytes = plenty
  var bench = small_bench()
  var model = Model { draft: patterns.first_draft(), kept: patterns.first_draft() }
  for (kind, choice) in steps {
    keys = if kind is :likely_key { model.likely_keys() } else { any_key }
    if kind is :meddling {
      model.meddle(choice)
    } else {
      press(edit model, edit bench, keys[Int(choice) % keys.size])
    }

    check(model, edit bench)
    if model.ending is some(ending) {
      model.events.add(ending)
      restart(edit model, edit bench, is_named: choice >= 128)
    }
  }

  model.events
}

test "work is given up only when the weaver says so" (steps: List<(Kind, u8)>) {
  // The steps have the faults, so that the model knows of each. saving.tests has the others.
  run_as_written()
  _ = play(steps)
}

test "so it is in longer sessions, which between them take every turn" {
  run_as_written()
  var rng = random.new(1), events = Set<Event>()
  kinds: List<Kind> = List.filled(6, Kind.likely_key) + [:any_key, :any_key, :any_key, :meddling]
  for _ in 0..25 {
    steps = List.filled_by(100, _ => (kinds[rng.below(kinds.size)], u8(rng.below(256))))
    events.add_all(play(steps))
  }

  expect events == Set.of(Event.all)
}
