// A hall's revision.
import ../../share/plan { Spot }
import ../../src/halls
import ./floor_map { FloorMap, Legend }
import ./hall_layout { HallLayout }
import ./plan_parts { Figures, SquareDetails }
import ./survey { Survey }

view RevisionScreen(id: Text) at "/halls/{id}" in HallLayout {
  live hall = await Server.halls.open(id)
  live survey = Survey(@hall.revision, @hall.walk_limit, @hall.names)
  var selected: Spot? = none

  <div class="workspace">
    <div class="stack">
      <FloorMap survey={@survey} label="Revision" selected={edit @selected}/>
      <Legend shows_changes={true}/>
      <Figures survey={@survey} earlier={if @hall.approvals > 0 { @hall.plan } else { none }}/>
    </div>
    <aside class="stack"><SquareDetails survey={@survey} selected={@selected}/></aside>
  </div>
}
