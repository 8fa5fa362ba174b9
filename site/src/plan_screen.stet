// A hall's plan in force, or one that was approved before it.
import icons { Icon }
import locale
import ../../share/plan { Spot }
import ../../src/plans { ShownPlan }
import ./floor_map { FloorMap, Legend }
import ./hall_layout { HallLayout }
import ./plan_parts { Figures, SquareDetails }
import ./survey { Survey }

view PlanScreen(id: Text, number: Int? = none) at "/halls/{id}/plan" in HallLayout {
  live found = await Server.plans.open(id, number)

  if @found is some(shown) {
    <ApprovedPlan id={id} shown={shown}/>
  } else {
    <p class="empty">"The fire officer hasn't approved a plan for this hall yet."</p>
  }
}

view ApprovedPlan(id: Str, shown: ShownPlan) {
  live survey = Survey(shown.plan, shown.walk_limit, shown.names)
  live has_sales = shown.is_in_force and shown.sales > 0
  var selected: Spot? = none

  <div class="workspace">
    <div class="stack">
      <div class="row">
        <p
          class="status caption"
          class.success={shown.is_in_force}
          class.warning={not shown.is_in_force}
        >
          {caption(shown)}
        </p>
        if not shown.is_in_force {
          <a class="screen-only" href="/halls/{id}/plan">"See the plan in force"</a>
        }
        <button class="ghost end screen-only" on.click={Window.print()}>
          <Icon name={icons.printer}/>"Print"
        </button>
      </div>
      <FloorMap survey={@survey} label="Approved plan" selected={edit @selected}/>
      <Figures survey={@survey}/>
      <Legend/>
    </div>
    <aside class="stack">
      <div class="screen-only"><SquareDetails survey={@survey} selected={@selected}/></div>
      <section class="card stack">
        <h2>"Approvals"</h2>
        <ul class="list approvals">
          for approval in shown.approvals {
            <li>
              <div>
                <a
                  href="/halls/{id}/plan?number={approval.number}"
                  aria-current={if approval.number == shown.number and not @has_sales { "true" }}
                >
                  "Plan {approval.number}"
                </a>
                <small>"{approval.by} · {locale.date_time(approval.at)}"</small>
              </div>
              <span class="muted">{approval.booths.with_noun("booth", "booths")}</span>
            </li>
          }
        </ul>
      </section>
    </aside>
  </div>
}

fn caption(shown: ShownPlan) -> Text {
  name: Text = "Plan {shown.number}"
  sold: Text = "{shown.sales.with_noun("booth", "booths")} sold since"
  if shown.approvals.first()?.number != shown.number { return "{name} has been replaced" }
  if not shown.is_in_force { return "{name} as it was approved, without the {sold}" }
  if shown.sales == 0 { "{name} is in force" } else { "{name} is in force, with {sold}" }
}
