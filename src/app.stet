// The program's state: the draft in its editor, the file that it belongs to, and any question that
// the weaver is being asked. This module knows nothing about the screen.
import colors { ColorSupport }
import ./draft { Draft, Face, Loss, Side, Unused, keeps_work }
import ./editor { Editor }
import ./patterns { Pattern }
import ./storage { DraftFile, FileProblem, Name, WouldReplace }
import ./yarn { Yarn }

pub type Source = ready_made(Pattern) | file(Name)

// Something that takes the weaver away from the current draft.
pub type Departure = quit | open(Source)

// Saving may be on the way to a departure, which then waits until the draft is safe.
pub type Dialog =
  | help
  | yarn
  | remove_slot(Side, Loss)
  | drop_unused(Unused)
  | open(List<Source>)
  | unsaved(Departure)
  | file_name(then: Departure?)
  | replace(DraftFile, then: Departure?)
  | export_name
  | replace_export(name: Text)

// How the cloth is drawn. Without its yarns, it shows only which thread is on top.
pub data Look { face: Face = :face, shows_yarns: Bool = true, colors: ColorSupport = :true_color }

pub data App {
  editor: Editor,
  file: DraftFile?,
  // The draft as it was when it was opened or last saved.
  baseline: Frozen<Draft>,
  look: Look = Look {},
  // What came of the last key. The next one clears it.
  notice: Text = "",
  dialog: Dialog? = none,
  // What has been typed into the dialog, or the row that's chosen in it.
  typed: Text = "",
  chosen: Size = 0,
  has_quit: Bool = false,
}

pub fn App.new(take draft: Draft, take file: DraftFile? = none) -> App {
  App { editor: Editor.new(draft), file, baseline: Frozen.of(draft) }
}

pub fn App.is_modified(self) -> Bool { @editor.draft != @baseline.value }

// Whether the weaver still has the same draft in front of them, and it counts as no more saved.
pub spec fn stays(before: App, after: App) -> Bool {
  after.editor.draft == before.editor.draft
    and after.baseline.value == before.baseline.value
    and after.has_quit == before.has_quit
}

// There's room for one message, so this takes the place of any that the same key has led to.
pub fn App.say(edit self, message: Str) { @notice = message }

pub fn App.ask(edit self, take dialog: Dialog) {
  @dialog = dialog
  @typed.clear()
  @chosen = 0
}

pub fn App.take_typed_yarn(edit self) {
  typed = Yarn.parse(@typed) else return @say("That isn't a color that I know.")
  @editor.choose_yarn(typed)
  @dialog = none
}

// Asks first, unless the weaver has already agreed to what would be lost.
pub fn App.remove_slot(edit self, side: Side, agreed: Loss = Loss {}) {
  spec had = old @editor.draft
  claim agreed == had.loss(side) or @editor.draft == had
  claim if agreed == Loss {} { keeps_work(had, @editor.draft) }
  claim if agreed != had.loss(side) and had.slot_count(side) > 1 {
    @dialog is some(:remove_slot(asked, told)) and asked == side and told == had.loss(side)
  } else {
    @dialog is none
  }

  @dialog = none
  removal = @editor.remove_slot(side, agreed) catch refusal { return @say(refusal.message) }
  match removal {
    :done(_) => {}
    :must_ask(loss) => @ask(:remove_slot(side, loss))
  }
}

// Asks first, unless the weaver has already agreed to any ties that would be lost.
pub fn App.drop_unused(edit self, agreed_ties: Size = 0) {
  spec had = old @editor.draft
  claim @editor.draft == had or had.tie_count() - @editor.draft.tie_count() == agreed_ties
  claim if agreed_ties != had.unused().ties and had.unused().shafts + had.unused().treadles > 0 {
    @dialog is some(:drop_unused(told)) and told == had.unused()
  } else {
    @dialog is none
  }

  @dialog = none
  removal = @editor.drop_unused(agreed_ties) catch refusal { return @say(refusal.message) }
  match removal {
    :done(unused) => @say("Dropped {unused.describe()}.")
    :must_ask(unused) => @ask(:drop_unused(unused))
  }
}

pub fn App.request(edit self, departure: Departure) {
  claim if old @editor.draft != old @baseline.value {
    stays(old self, self) and @dialog is some(:unsaved(asked)) and asked == departure
  }

  if @is_modified() { @ask(:unsaved(departure)) } else { @depart(departure) }
}

// Leaves the current draft, whether or not it has been saved.
pub fn App.depart(edit self, departure: Departure) {
  @dialog = none
  match departure {
    :quit => @has_quit = true
    :open(:ready_made(pattern)) => {
      // The next save mustn't put a fresh start in place of a saved draft.
      if @file is some(file) and file.exists() { @file = none }
      @begin(pattern.draft())
    }
    :open(:file(:draft(name))) => {
      (file, draft) = storage.open_listed(name) catch problem { return @say(problem.message) }
      @file = file
      @begin(draft)
    }
    :open(:file(:wif(name))) => @open_wif("./{name}", name) catch problem { @say(problem.message) }
  }
}

pub fn App.open_wif(edit self, path: Path, name: Str) {
  // A WIF that's refused takes nothing away, and one that opens is never where a save goes.
  claim if fails { identical(self, old self) } else { @file is none }

  (draft, conversion) = storage.open_wif(path, name)
  @file = none
  @begin(draft)
  if conversion is some(made) { @say(made.message) }
}

fn App.begin(edit self, take draft: Draft) {
  @baseline = Frozen.of(draft)
  @editor = Editor.new(draft)
}

pub fn App.choose_draft(edit self) {
  names = storage.list_drafts() catch problem {
    @say(problem.message)
    List<Name>()
  }

  ready_made = patterns.all.map(pattern => Source.ready_made(pattern))
  @ask(:open(ready_made + names.map(name => Source.file(name))))
}

pub fn App.save(edit self, then: Departure? = none) {
  file = @file else return @ask(:file_name(then))
  @save_to(file, may_replace: false, then: then)
}

pub fn App.save_as_typed(edit self, then: Departure?) {
  file = DraftFile.named(@typed) catch problem { return @say(problem.message) }
  @save_to(file, may_replace: false, then: then)
}

pub fn App.save_to(edit self, take file: DraftFile, may_replace: Bool, then: Departure?) {
  // The draft is neither left nor counted as saved unless it has been written.
  claim before DraftFile.save(_, draft, replaces) {
    draft == old @editor.draft and replaces == may_replace
  }

  claim stays(old self, self) or DraftFile.save returned _

  // It always tries, and after a write no change counts as unsaved.
  claim DraftFile.save called
  claim if DraftFile.save returned _ { @baseline.value == @editor.draft }

  @dialog = none
  file.save(@editor.draft, may_replace) catch e {
    return match e {
      WouldReplace(_) => @ask(:replace(file, then))
      FileProblem(problem) => @say(problem.message)
    }
  }

  @say("Saved {file.name}.")
  @file = file
  @baseline = Frozen.of(@editor.draft)
  if then is some(departure) { @depart(departure) }
}

pub fn App.export_as_typed(edit self) {
  name = storage.wif_name(@typed) catch problem { return @say(problem.message) }
  @export(name, may_replace: false)
}

pub fn App.export(edit self, name: Str, may_replace: Bool) {
  claim storage.export called
  claim before storage.export(draft, to, replaces) {
    draft == old @editor.draft and to == name and replaces == may_replace
  }

  // Exporting isn't saving, so the draft's name, its unsaved mark and undo stay as they were.
  claim stays(old self, self) and identical(@editor, old @editor) and identical(@file, old @file)

  @dialog = none
  storage.export(@editor.draft, name, may_replace) catch e {
    return match e {
      WouldReplace(_) => @ask(:replace_export(name))
      FileProblem(problem) => @say(problem.message)
    }
  }

  @say("Exported {name}.")
}
