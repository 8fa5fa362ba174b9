// A table of booths, to search for an exhibitor or to find a free corner.
import fields
import extra/data_table { column, DataTable, FilterOption }
import ../../src/halls
import ./hall_detail { has_changes, revision_number }
import ./hall_layout { HallLayout }
import ./survey { Survey }

view BoothsScreen(id: Text) at "/halls/{id}/booths" in HallLayout {
  live hall = await Server.halls.open(id)

  <div class="stack">
    if has_changes(@hall) {
      <p class="muted">
        "These are the booths of revision {revision_number(@hall)}, which hasn't been approved."
      </p>
    }
    <BoothTable survey={Survey(@hall.revision, @hall.walk_limit, @hall.names)}/>
  </div>
}

pub data BoothRow {
  booth: Text,
  size: Text,
  exhibitor: Text,
  is_corner: Bool,
  walk: Int?,
  passes: Bool,
}

pub BoothRow is fields.Fields

const columns = [
  column("booth", "Booth"),
  column("size", "Size"),
  column("exhibitor", "Exhibitor", filter: true),
  column("is_corner", "Kind", options: either("Corner", "In line")),
  column("walk", "Walk to an exit"),
  column("passes", "Exit check", options: either("Passes", "Fails")),
]

fn either(yes: Str, no: Str) -> List<FilterOption> {
  [FilterOption { value: "true", label: yes }, FilterOption { value: "false", label: no }]
}

fn rows(survey: Survey) -> List<BoothRow> {
  survey.plan.booths().filter_map(it => survey.tile(it.top_left())).map(tile => BoothRow {
    booth: tile.outline.label(),
    size: tile.outline.size_words(),
    exhibitor: tile.holder(),
    is_corner: tile.is_corner,
    walk: tile.walk,
    passes: not tile.is_out_of_reach,
  })
}

view BoothTable(survey: Survey) {
  live table = data_table.table(rows(survey), row => row.booth, columns, default_sort: "booth")

  <DataTable table={@table} label="Booths" empty="There are no booths yet.">
    view cell(row, field) {
      match field {
        "is_corner" => if row.is_corner {
          <span class="badge warning">"Corner"</span>
        } else {
          "In line"
        }
        "passes" if row.passes => <span class="status success">"Passes"</span>
        "passes" => <span class="status danger">"Fails"</span>
        else => "{@table.cell_text(row, field)}"
      }
    }
  </DataTable>
}
