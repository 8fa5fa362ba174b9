// An exhibitor's first screen, with a card for each hall where they have a booth.
import ../../share/corners
import ../../src/booths { OwnHall }
import ./thumbnail { Thumbnail }

pub view OwnHallList() {
  live found = Server.booths.list()

  <title>"Your booths"</title>
  <h1>"Your booths"</h1>

  all = @found else return

  if all.is_empty() {
    <p class="empty">
      "You have no booth yet. It'll be here once sales has assigned it and the fire officer has approved the plan."
    </p>
  }
  <ul class="cards">
    for hall in all { <OwnHallCard hall={hall}/> }
  </ul>
}

view OwnHallCard(hall: OwnHall) {
  live unanswered = hall.requests.count(request => request.question.verdict is none)

  <li class="card stack">
    <Thumbnail plan={hall.plan}/>
    <div>
      <h2><a href="/booths/{hall.id}">{hall.name}</a></h2>
      <p class="muted">{booth_words(hall)}</p>
    </div>
    if @unanswered > 0 {
      <p>
        <span class="badge warning">
          "{@unanswered.with_noun("corner needs", "corners need")} your answer"
        </span>
      </p>
    } else if not hall.requests.is_empty() {
      <p><span class="badge">"You've answered"</span></p>
    }
  </li>
}

// As in "Corner booth B3 · Booth C3".
pub fn booth_words(hall: OwnHall) -> Text {
  hall.booths
    .map(
      booth => "{if corners.is_corner(hall.plan, booth) { "Corner booth" } else { "Booth" }} {booth.label()}"
    )
    .join(" · ")
}
