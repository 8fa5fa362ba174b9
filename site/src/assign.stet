// The fields that give a booth to an exhibitor.
import text_search
import widgets/combobox
import ../../src/people { Exhibitor }

// `on.change` has the exhibitor's id, or none to unassign the booth.
pub view AssignField(is_assigned: Bool, exhibitors: [Exhibitor], on.change: Text?) {
  <div class="assign">
    <ExhibitorField
      verb="assign"
      label="Assign to"
      placeholder={if is_assigned { "Reassign to…" } else { "Assign to…" }}
      exhibitors={exhibitors}
      on.pick={on.change(value.id)}
    />
    if is_assigned {
      <button on.click={on.change(none)}>"Unassign"</button>
    }
  </div>
}

pub view ExhibitorField(
  verb: Str,
  label: Str,
  placeholder: Str,
  exhibitors: [Exhibitor],
  on.pick: Exhibitor,
) {
  var typed = ""
  live matches = exhibitors
    .filter(it => text_search.contains("{it.name} {it.email}", @typed))
    .sorted_by(it => text_search.fold(it.name))

  if exhibitors.is_empty() {
    <p class="muted">
      <a href="/people">"Invite an exhibitor"</a> ", and you can {verb} this booth."
    </p>
  } else {
    <combobox.Combobox
      aria-label={label}
      placeholder={placeholder}
      text={@typed}
      options={@matches[..min(@matches.size, 50)]}
      mode={:auto_highlight}
      on.input={@typed = value}
      on.pick={
        on.pick(value)
        @typed = ""
      }
    >
      view row(exhibitor) {
        <span>{exhibitor.name} " " <small class="muted">{exhibitor.email}</small></span>
      }
    </combobox.Combobox>
  }
}
