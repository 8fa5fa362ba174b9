// Changes that someone has drawn and not saved. They lie over the saved revision, so a colleague's
// saves show through everywhere else.
import ../../share/booth { Booth, max_length }
import ../../share/drawing { Change }
import ../../share/plan { Plan, Spot, Square }

part sketch/strokes, sketch/clashes, sketch/saving

// A square that's painted as it's saved is kept too, though it changes nothing. A save of that
// square may be on its way, and then this says what's wanted after it.
// `beneath` has what each stranded square was just before its booth was saved, if the page saw
// that.
pub type Sketch { changes: Map<Spot, Change> = Map(), beneath: Map<Spot, Square> = Map() }

pub fn Sketch.new() -> Sketch { Sketch {} }

// The changes that saving would make.
pub fn Sketch.unsaved(self, saved: Plan) -> List<Change> {
  @own_changes(saved) + @clearing_up(saved)
}

pub fn Sketch.over(self, saved: Plan) -> Plan { drawing.applied(saved, @unsaved(saved)) }

fn Sketch.own_changes(self, saved: Plan) -> List<Change> {
  @changes.values()
    .filter(change => change.was != change.now and saved.at(change.spot) != some(change.now))
}

fn Sketch.set(edit self, saved: Plan, spot: Spot, now: Square) {
  was = saved.at(spot) else return
  @changes[spot] = Change { spot, was, now }
}

fn Sketch.put_back(edit self, saved: Plan, spot: Spot) {
  if saved.at(spot) is some(square) { @set(saved, spot, square) }
}

// A clash hides what the colleague saved, so drawing anything else there has to leave it a clash.
// The new change therefore begins from something that was shown, and that isn't what's now wanted.
fn Sketch.draw(edit self, saved: Plan, spots: [Spot], square_for: fn(Spot) -> Square) {
  for spot in spots {
    now = square_for(spot)
    if saved.at(spot) != some(now)
        and @changes.get(spot) is some(last)
        and last.was != last.now
        and last.clashes_with(saved) {
      @changes[spot] = Change { spot, was: if now == last.was { last.now } else { last.was }, now }
    } else {
      @set(saved, spot, now)
    }
  }
}

// Why a stroke or a choice changes nothing, in words for whoever made it.
pub data Refusal { reason: Text }

// These squares, and the fewest others that leave no booth of either plan half in and half out. So
// each plan can take them from the other, and stay whole.
fn with_whole_booths(spots: [Spot], a: Plan, b: Plan) -> List<Spot> {
  var found = Set.of(spots), waiting = found.keys()
  while waiting.pop() is some(spot) {
    for other in a.outline_at(spot).spots() + b.outline_at(spot).spots() {
      if found.add(other) { waiting.push(other) }
    }
  }

  found.keys()
}
