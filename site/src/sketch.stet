// What someone has drawn and not saved. It lies over the saved revision, so a colleague's saves
// show through everywhere else.
import ../../share/booth { Booth, max_length }
import ../../share/drawing { Change }
import ../../share/plan { Plan, Spot, Square }

part sketch/marks, sketch/strokes, sketch/clashes, sketch/saving

pub type Sketch {
  marks: Map<Spot, Mark> = Map(),

  // What "Keep mine" would put back on each square that a clash has stranded, if the page saw that.
  beneath: Map<Spot, Square> = Map(),
}

pub fn Sketch.new() -> Sketch { Sketch {} }

// What saving would change.
pub fn Sketch.unsaved(self, saved: Plan) -> List<Mark> { @pending(saved) + @clearing_up(saved) }

// The drawing that's shown.
pub fn Sketch.over(self, saved: Plan) -> Plan { with_marks(saved, @unsaved(saved)) }

fn Sketch.pending(self, saved: Plan) -> List<Mark> {
  @marks.values().filter(mark => mark.is_pending(saved))
}

// This replaces whatever is saved there, even if the drawer hasn't seen it. A square beyond the
// walls is left out.
fn Sketch.overwrite(edit self, saved: Plan, spot: Spot, wanted: Square) {
  replaces = saved.at(spot) else return
  @marks[spot] = Mark { spot, replaces, wanted }
}

// Drawing on a clash only settles it if that's to draw just what the colleague saved.
fn Sketch.draw(edit self, saved: Plan, spots: [Spot], square_for: fn(Spot) -> Square) {
  for spot in spots {
    wanted = square_for(spot)
    if @marks.get(spot) is some(mark)
        and mark.clashes_with(saved)
        and saved.at(spot) != some(wanted) {
      @marks[spot] = mark.redrawn(wanted)
    } else {
      @overwrite(saved, spot, wanted)
    }
  }
}

// Why a stroke or a choice changes nothing, in words for whoever made it.
pub data Refusal { reason: Text }

// These squares, and the fewest others that leave no booth of either plan half in and half out. So
// each plan can take them from the other, and stay whole.
fn with_whole_booths(spots: [Spot], a: Plan, b: Plan) -> List<Spot> {
  var found = Set.of(spots), waiting = found.keys()
  while waiting.pop() is some(spot) {
    for other in a.outline_at(spot).spots() + b.outline_at(spot).spots() {
      if found.add(other) { waiting.push(other) }
    }
  }

  found.keys()
}
