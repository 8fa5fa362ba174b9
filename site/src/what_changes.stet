// The changes that need nobody's consent, but that are easy to miss on the map and matter a lot.
import ../../share/booth { Booth }
import ../../share/corners
import ../../share/drawing
import ../../share/plan { all_listed, Plan, Spot }

fn notable_changes(before: Plan, after: Plan, names: Map<Text, Text>) -> List<Text> {
  changes = drawing.differences(before, after)
  var notes = List<Text>()

  opened = changes.filter(change => change.now is :exit).map(change => change.spot)
  if not opened.is_empty() { notes.push("Adds {named("exit", opened)}.") }
  closed = changes.filter(change => change.was is :exit).map(change => change.spot)
  if not closed.is_empty() { notes.push("Removes {named("exit", closed)}.") }
  cleared = changes.filter(change => change.was is :pillar).map(change => change.spot)
  if not cleared.is_empty() { notes.push("Removes {named("pillar", cleared)}.") }

  for change in changes {
    if change.was is :assigned_booth(id)
        and not corners.is_corner(before, Booth.single(change.spot)) {
      notes.push("{names.get(id) else ""} loses {change.spot.label()}, which isn't a corner.")
    }
  }

  notes
}

fn named(noun: Str, spots: [Spot]) -> Text {
  "{spots.size.with_noun(noun, "{noun}s")}, at {all_listed(spots)}"
}

pub view WhatChanges(before: Plan, after: Plan, names: Map<Text, Text>) {
  live notes = notable_changes(before, after, names)

  if @notes.is_empty() { return }
  <div class="notable">
    <h3>"Also in this revision"</h3>
    <ul>
      for note in @notes { <li class="muted">{note}</li> }
    </ul>
  </div>
}
