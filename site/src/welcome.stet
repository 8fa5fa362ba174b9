// What a visitor sees: what the app is for, and the form to sign in.
import icons { Icon }
import ../../share/plan { Plan }
import ./sign_in { SignInForm }
import ./thumbnail { Thumbnail }

pub view Welcome() {
  <main>
    <div class="stack">
      <p class="name"><Icon name={icons.land_plot}/>"Cornerstone"</p>
      <h1>"More booths, and no broken promises."</h1>
      <p class="muted">
        "Sales redraws the hall. Every booth's walk to an exit is checked, exhibitors are asked before they lose a corner, and the fire officer approves the result."
      </p>
      <div class="picture wide-only"><Thumbnail plan={picture}/></div>
    </div>
    <SignInForm/>
  </main>
}

const picture = Plan.drawn([
  "......E.........",
  ".xo.xx.ox.xo.ox.",
  ".xx.o#.xx.#x.xo.",
  "E..............E",
  ".ox.xx.xo.xx.ox.",
  ".........E......",
])
