// The program's state. This module knows nothing about the screen.
import ./draft { Draft }
import ./editor { Editor }

pub data App { editor: Editor }

pub fn App.new(take draft: Draft) -> App { App { editor: Editor.new(draft) } }
