// The program's state. This module knows nothing about the screen.
import ./draft { Draft }
import ./editor { Editor }

pub data App {
  editor: Editor,
  // What came of the last key. The next one clears it.
  notice: Text = "",
}

pub fn App.new(take draft: Draft) -> App { App { editor: Editor.new(draft) } }
