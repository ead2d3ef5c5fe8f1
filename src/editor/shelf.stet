// The yarn in hand, and the shelf that it's chosen from.
part of editor

pub fn Editor.choose_yarn(edit self, yarn: Yarn) { @yarn = yarn }

pub fn Editor.pick_up_yarn(edit self) {
  side = @side()
  thread = @draft.threads(side).get(@cursor.at(thread_axis(side))) else fail Refusal.no_thread_here
  @yarn = thread.yarn
}

// Returns the yarns to choose from, which are the stock and any others in the draft or in hand,
// and which of them is in hand.
pub fn Editor.shelf(self) -> (List<Yarn>, Size) {
  var others = Set.of([@yarn])
  for side in Side.all {
    for thread in @draft.threads(side) { others.add(thread.yarn) }
  }

  stock = yarns.stock.map(((_, yarn)) => yarn)
  shelf = stock + others.keys().filter(yarn => not stock.has(yarn)).sorted_by(yarn => yarn.name())
  (shelf, shelf.find(@yarn) else panic("the yarn in hand is on the shelf"))
}

pub fn Editor.switch_yarn(edit self, steps: Int) {
  (shelf, current) = @shelf()
  @yarn = shelf[(current + steps).floor_mod(shelf.size)]
}
