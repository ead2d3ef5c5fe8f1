// The program's state. This module knows nothing about the screen.
import ./draft { Draft, Face, Loss, Side }
import ./editor { Editor }
import ./yarn { Yarn }

pub type Dialog = yarn | remove_slot(Side, Loss)

// How the cloth is drawn. Without its yarns, it shows only which thread is on top.
pub data Look { face: Face = :face, shows_yarns: Bool = true }

pub data App {
  editor: Editor,
  look: Look = Look {},
  // What came of the last key. The next one clears it.
  notice: Text = "",
  dialog: Dialog? = none,
  // What has been typed into the dialog.
  typed: Text = "",
}

pub fn App.new(take draft: Draft) -> App { App { editor: Editor.new(draft) } }

pub fn App.ask(edit self, take dialog: Dialog) {
  @dialog = dialog
  @typed.clear()
}

pub fn App.take_typed_yarn(edit self) {
  @editor.yarn = Yarn.parse(@typed) else return @notice.add("That isn't a color that I know.")
  @dialog = none
}

// Asks first, unless the weaver has already agreed to what would be lost.
pub fn App.remove_slot(edit self, side: Side, agreed: Loss = Loss {}) {
  @dialog = none
  unagreed = @editor.remove_slot(side, agreed) catch refusal { return @notice.add(refusal.message) }
  if unagreed is some(loss) { @ask(:remove_slot(side, loss)) }
}
