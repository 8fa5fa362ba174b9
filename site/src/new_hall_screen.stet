// The form that adds a hall.
import router
import ../../src/halls
import ./layout { Field, Shell }

view NewHallScreen() at "/new-hall" in Shell {
  <title>"Add a hall"</title>
  <h1>"Add a hall"</h1>
  <form
    class="card form-card"
    on.submit={
      id = await Server.halls.add(form)
      router.push("/halls/{id}")
    }
  >
    <Field label="Name" name="name" placeholder="Hall A, Spring Home Show" required autofocus/>
    <div class="columns pair">
      <Field label="Width, in squares" name="columns" type="number" value="19" required/>
      <Field label="Depth, in squares" name="rows" type="number" value="11" required/>
    </div>
    <div>
      <Field label="Allowed walk, in squares" name="walk_limit" type="number" value="12" required/>
      <small class="muted">
        "The farthest that a booth may be from an exit. The fire officer can lower this later, and nobody can raise it."
      </small>
    </div>
    <fieldset>
      <legend>"Start from"</legend>
      <label>
        <input type="radio" name="layout" value="blocks" checked/>
        "Blocks of booths, with an exit in each wall"
      </label>
      <label><input type="radio" name="layout" value="bare"/> "A bare floor"</label>
    </fieldset>
    <footer>
      <button type="button" on.click={router.push("/")}>"Cancel"</button>
      <button class="primary">"Add hall"</button>
    </footer>
  </form>
}
