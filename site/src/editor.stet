// The state of a drawing session: the tool in hand, the unsaved sketch, and what can be undone.
import extra/undo
import widgets/shortcuts
import widgets/toasts
import ../../share/booth { Booth }
import ../../share/drawing { Change }
import ../../share/plan { Plan, Spot, Square }
import ../../src/halls { Detail }
import ./sketch { places, Refusal, Sketch }

pub table Tool | title: Str | keys: shortcuts.Keys | square: Square? {
  pick         | "Pick"     | "v"                  | none
  booth        | "Booth"    | "b"                  | :free_booth
  join         | "Join"     | "j"                  | none
  aisle        | "Aisle"    | "a"                  | :aisle
  pillar       | "Pillar"   | "p"                  | :pillar
  exit         | "Exit"     | "e"                  | :exit
}

pub helper editor(hall: Detail) {
  pub var tool = Tool.pick
  var sketch = Sketch()
  var history = undo.History<Sketch>.new()
  var stroke: (Spot, Spot)? = none  // The corners of the rectangle that's being dragged out.
  var last_seen = hall

  live saved = hall.revision
  live with_stroke = stroked(@sketch, @saved, @stroke, @tool)
  pub live drawing = @with_stroke.0.over(@saved)
  pub live is_stroke_refused = @with_stroke.1 is not none
  pub live unsaved = @sketch.unsaved(@saved)
  pub live change_count = places(@unsaved, @sketch.over(@saved)).size
  pub live clashes = places(@sketch.clashes(@saved), @saved)
  pub live can_undo = @history.can_undo()
  pub live can_redo = @history.can_redo()

  // Undo and Redo bring back other sketches, so those have to follow the saved revision too.
  task follow_saves {
    restart on hall

    before = if has_missed_a_step(@last_seen, hall) { none } else { some(@last_seen.revision) }
    update_every_step(edit @history, edit @sketch, it => {
      it.remember_beneath(before, hall.revision)
      it.retire_saved_marks(hall.revision)
    })

    @last_seen = hall
  }

  pub fn choose(chosen: Tool) { @tool = chosen }

  pub fn begin_stroke(spot: Spot) { @stroke = (spot, spot) }

  pub fn extend_stroke(spot: Spot) {
    if @stroke is some((from, _)) { @stroke = (from, spot) }
  }

  pub fn end_stroke() {
    (next, refusal) = copy @with_stroke
    if refusal is some(it) { explain(it) }
    become(next)
    @stroke = none
  }

  pub fn cancel_stroke() { @stroke = none }

  pub fn assign(booth: Booth, exhibitor: Text?) {
    change(it => it.assign(@saved, booth, exhibitor))
  }

  pub fn split(booth: Booth) { change(it => it.split(@saved, booth)) }
  pub fn restore(in_force: Plan, spot: Spot) { change(it => it.restore(@saved, in_force, spot)) }

  pub fn keep_mine() {
    @history.change(edit @sketch, it => it.keep_mine(@saved)) catch refusal { explain(refusal) }
  }

  pub fn use_theirs() { @history.change(edit @sketch, it => it.use_theirs(@saved)) }
  pub fn revert() { become(Sketch()) }
  pub fn undo() { @history.undo(edit @sketch) }
  pub fn redo() { @history.redo(edit @sketch) }

  pub fn start_over() {
    @tool = :pick
    @stroke = none
    @sketch = Sketch()
    @history.clear()
  }

  // Returns what to send. An Undo while that's on its way mustn't find a retired mark.
  pub fn begin_save() -> List<Change> {
    update_every_step(edit @history, edit @sketch, it => it.sweep(@saved))
    @sketch.changes_to_send(@saved)
  }

  pub fn finish_save(sent: [Change]) {
    @sketch.finish_save(@saved, sent)
    @history.clear()
  }

  fn change(make_change: fn(edit Sketch)) {
    var next = copy @sketch
    make_change(edit next)
    become(next)
  }

  // Painting a square as it already is gives Undo nothing to do.
  fn become(next: Sketch) {
    if next.unsaved(@saved) != @unsaved { @history.record(@sketch) }
    @sketch = next
  }
}

fn explain(refusal: Refusal) { toasts.show(refusal.reason, kind: :error, duration: 10s) }

// A sale changes both drawings, and leaves the version. Any other step adds one to that, and
// changes at most one drawing.
fn has_missed_a_step(before: Detail, now: Detail) -> Bool {
  match now.version - before.version {
    0 => false
    1 => now.plan != before.plan and now.revision != before.revision
    else => true
  }
}

// Updates the current sketch, and each one that Undo or Redo can reach. A history only gives those
// out by undoing and redoing, so this goes to the oldest, then to the newest, and then back.
fn update_every_step(
  edit history: undo.History<Sketch>,
  edit sketch: Sketch,
  update: fn(edit Sketch),
) {
  // Steps are numbered from the oldest, which is 0.
  var current_step = 0, newest_step = 0
  while history.undo(edit sketch) { current_step += 1 }
  update(edit sketch)
  while history.redo(edit sketch) {
    update(edit sketch)
    newest_step += 1
  }

  for _ in current_step..newest_step { history.undo(edit sketch) }
}

// The sketch as it would be if the stroke ended now, and why that's no different if it's refused.
fn stroked(sketch: Sketch, saved: Plan, stroke: (Spot, Spot)?, tool: Tool) -> (Sketch, Refusal?) {
  (from, to) = stroke else return (sketch, none)
  var drawn = copy sketch
  {
    if tool is :join { drawn.join(saved, from, to) }
    if tool.square is some(square) { drawn.paint(saved, from, to, square) }
  } catch refusal {
    return (sketch, refusal)
  }

  (drawn, none)
}
