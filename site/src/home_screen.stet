// The first screen, which lists every hall for the center's staff, and their own for an exhibitor.
import icons { Icon }
import ../../src/account
import ../../src/halls { Summary }
import ./layout { Shell }
import ./own_halls { OwnHallList }
import ./status_badge { StatusBadge }
import ./thumbnail { Thumbnail }

view Home() at "/" in Shell {
  live me = await Server.account.me()

  if @me.duties.has(:see_halls) {
    <HallList may_draw={@me.duties.has(:draw)}/>
  } else {
    <OwnHallList/>
  }
}

view HallList(may_draw: Bool) {
  live found = Server.halls.list()

  <title>"Halls"</title>
  <header>
    <hgroup>
      <h1>"Halls"</h1>
      if @found is some(all) {
        <p>{waiting_words(all.count(hall => hall.status is :ready))}</p>
      }
    </hgroup>
    if may_draw {
      <a class="button primary" href="/new-hall"><Icon name={icons.plus}/>"Add a hall"</a>
    }
  </header>

  all = @found else return

  if all.is_empty() {
    <p class="empty">
      if may_draw {
        "There are no halls yet. Add one, and start drawing its booths."
      } else {
        "There are no halls yet. They'll be listed here once sales has drawn one."
      }
    </p>
  }
  <ul class="cards">
    for hall in all { <HallCard hall={hall}/> }
  </ul>
}

table waiting_words(ready: Int) -> Text {
  0    => "No revision is waiting for the fire officer."
  1    => "1 revision is waiting for the fire officer."
  else => "{ready} revisions are waiting for the fire officer."
}

view HallCard(hall: Summary) {
  <li class="card stack">
    <Thumbnail plan={hall.drawing}/>
    <div>
      <h2><a href="/halls/{hall.id}">{hall.name}</a></h2>
      <p class="muted">
        "{hall.booths.with_noun("booth", "booths")} · {hall.assigned_booths} assigned · "
        {hall.corners.with_noun("corner", "corners")}
      </p>
    </div>
    <p><StatusBadge status={hall.status}/></p>
  </li>
}
