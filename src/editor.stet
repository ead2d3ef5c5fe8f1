// A draft that's being edited, and what the weaver can do to it. This module knows nothing about
// the screen or about files.
import ./cursor { Cursor }
import ./draft { Draft }

pub type Editor { pub readonly draft: Draft, pub readonly cursor: Cursor = Cursor {} }

pub fn Editor.new(take draft: Draft) -> Editor { Editor { draft } }

pub fn Editor.move(edit self, right: Int, down: Int) { @cursor.move(right, down, @draft) }

pub fn Editor.go_to_edge(edit self, is_last: Bool) { @cursor.go_to_edge(is_last, @draft) }

pub fn Editor.switch_grid(edit self, steps: Int) { @cursor.switch_grid(steps, @draft) }
