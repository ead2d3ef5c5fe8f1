// The program's state. This module knows nothing about the screen.
import ./draft { Draft }

pub data App { draft: Draft }

pub fn App.new(draft: Draft) -> App { App { draft } }
