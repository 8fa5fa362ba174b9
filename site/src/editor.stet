// The state of a drawing session: the tool in hand, the unsaved sketch, and what can be undone.
import extra/undo
import widgets/shortcuts
import ../../share/drawing { Change }
import ../../share/plan { Plan, Spot, Square }
import ./sketch { Sketch }

pub table Tool | title: Str | keys: shortcuts.Keys | square: Square? {
  pick         | "Pick"     | "v"                  | none
  booth        | "Booth"    | "b"                  | :free_booth
  aisle        | "Aisle"    | "a"                  | :aisle
  pillar       | "Pillar"   | "p"                  | :pillar
  exit         | "Exit"     | "e"                  | :exit
}

pub helper editor(saved: Plan) {
  pub var tool = Tool.pick
  var sketch = Sketch()
  var history = undo.History<Sketch>.new()
  var stroke: (Spot, Spot)? = none  // The corners of the rectangle that's being dragged out.

  live with_stroke = stroked(@sketch, saved, @stroke, @tool)
  pub live drawing = @with_stroke.over(saved)
  pub live unsaved = @sketch.unsaved(saved)
  pub live clashes = @sketch.clashes(saved)
  pub live can_undo = @history.can_undo()
  pub live can_redo = @history.can_redo()

  pub fn choose(chosen: Tool) { @tool = chosen }

  pub fn begin_stroke(spot: Spot) { @stroke = (spot, spot) }

  pub fn extend_stroke(spot: Spot) {
    if @stroke is some((from, _)) { @stroke = (from, spot) }
  }

  pub fn end_stroke() {
    become(copy @with_stroke)
    @stroke = none
  }

  pub fn set(spot: Spot, square: Square) {
    var next = copy @sketch
    next.set(saved, spot, square)
    become(next)
  }

  pub fn keep_mine() { @history.change(edit @sketch, it => it.keep_mine(saved)) }
  pub fn use_theirs() { @history.change(edit @sketch, it => it.use_theirs(saved)) }
  pub fn revert() { become(Sketch()) }
  pub fn undo() { @history.undo(edit @sketch) }
  pub fn redo() { @history.redo(edit @sketch) }

  pub fn mark_saved(sent: [Change]) {
    @sketch.forget(saved, sent)
    @history.clear()
  }

  // Painting a square as it already is gives Undo nothing to do.
  fn become(next: Sketch) {
    if next.unsaved(saved) != @unsaved { @history.record(@sketch) }
    @sketch = next
  }
}

fn stroked(sketch: Sketch, saved: Plan, stroke: (Spot, Spot)?, tool: Tool) -> Sketch {
  var painted = copy sketch
  if stroke is some((from, to)) and tool.square is some(square) {
    painted.paint(saved, from, to, square)
  }

  painted
}
