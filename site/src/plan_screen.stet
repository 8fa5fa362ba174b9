// A hall's plan in force, where its free booths are sold, or one that was approved before it.
import icons { Icon }
import locale
import router
import ../../share/plan { Spot }
import ../../src/account
import ../../src/people { Exhibitor }
import ../../src/plans { ShownPlan }
import ./assign { ExhibitorField }
import ./floor_map { FloorMap, Legend }
import ./hall_layout { HallLayout }
import ./plan_parts { Figures, SquareDetails }
import ./sale_dialog { Offer, SaleDialog }
import ./survey { Survey }

view PlanScreen(id: Text, number: Int? = none) at "/halls/{id}/plan" in HallLayout {
  live found = await Server.plans.open(id, number)
  live me = await Server.account.me()
  live exhibitors = await Server.people.exhibitors()
  var offer: Offer? = none

  // A numbered plan wouldn't show the sale.
  fn show_sale() {
    @offer = none
    if number is not none { router.push("/halls/{id}/plan") }
  }

  if @found is some(shown) {
    <PlanViewer
      id={id}
      shown={shown}
      may_sell={shown.is_in_force and @me.duties.has(:sell)}
      exhibitors={@exhibitors}
      on.offer={@offer = value}
    />
  } else {
    <p class="empty">"The fire officer hasn't approved a plan for this hall yet."</p>
  }
  if @offer is some(offer) {
    <SaleDialog hall_id={id} offer={offer} on.sold={show_sale()} on.close={@offer = none}/>
  }
}

view PlanViewer(
  id: Str,
  shown: ShownPlan,
  may_sell: Bool,
  exhibitors: [Exhibitor],
  on.offer: Offer,
) {
  live survey = Survey(shown.plan, shown.walk_limit, shown.names)
  live has_sales = shown.is_in_force and shown.sales > 0
  var selected: Spot? = none

  <div class="workspace">
    <div class="stack">
      <div class="row">
        <p
          class="status caption"
          class.success={shown.is_in_force}
          class.warning={not shown.is_in_force}
        >
          {caption(shown)}
        </p>
        if not shown.is_in_force {
          <a class="screen-only" href="/halls/{id}/plan">"See the plan in force"</a>
        }
        <button class="ghost end screen-only" on.click={Window.print()}>
          <Icon name={icons.printer}/>"Print"
        </button>
      </div>
      <FloorMap survey={@survey} label="Approved plan" selected={edit @selected}/>
      <Figures survey={@survey}/>
      <Legend/>
    </div>
    <aside class="stack">
      <div class="screen-only">
        <SquareDetails survey={@survey} selected={@selected}>
          if may_sell
              and @selected is some(spot)
              and shown.plan.booth_at(spot) is some(booth)
              and shown.plan.exhibitor_of(booth) is none {
            <ExhibitorField
              key={booth}
              verb="sell"
              label="Sell to"
              placeholder="Sell to…"
              exhibitors={exhibitors}
              on.pick={on.offer(Offer { booth, buyer: value })}
            />
          }
        </SquareDetails>
      </div>
      <section class="card stack">
        <h2>"Approvals"</h2>
        <ul class="list approvals">
          for approval in shown.approvals {
            <li>
              <div>
                <a
                  href="/halls/{id}/plan?number={approval.number}"
                  aria-current={if approval.number == shown.number and not @has_sales { "true" }}
                >
                  "Plan {approval.number}"
                </a>
                <small>"{approval.by} · {locale.date_time(approval.at)}"</small>
              </div>
              <span class="muted">{approval.booths.with_noun("booth", "booths")}</span>
            </li>
          }
        </ul>
      </section>
    </aside>
  </div>
}

fn caption(shown: ShownPlan) -> Text {
  name: Text = "Plan {shown.number}"
  if shown.approvals.first()?.number != shown.number { return "{name} has been replaced" }
  if not shown.is_in_force { return "{name} as it was approved" }
  if shown.sales == 0 { return "{name} is in force" }
  "{name} is in force, with {shown.sales.with_noun("booth", "booths")} sold since"
}
