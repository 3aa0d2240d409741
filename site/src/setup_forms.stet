// Where a host sets a game up, or changes one that hasn't begun.
import editing { Draft }
import router
import widgets/dialog
import ../../share/picture { Side, sides_from }
import ../../share/words { labels_per_icon, split_words }
import ../../src/hosting { Setup }
import ./layout { Field, Shell }
import ./word_packs { Pack }

table Length | label: Str | first_side: Side {
  quick      | "Quick"    | 12
  classic    | "Classic"  | 16
  long       | "Long"     | 20
}

pub fn describe_sizes(first: Side) -> Text { sides_from(first).map(side => "{side}").join(" → ") }

view NewGame(follows: Text? = none) at "/new" in Shell {
  var draft = Draft<Setup>.blank()

  fn create(setup: Setup) {
    code = await Server.hosting.create(setup, follows)
    router.push("/games/{code}")
  }

  <title>"Host a game"</title>
  <form class="card" edits={edit @draft} key={1} on.submit={await create(form)}>
    <h1>"Host a game"</h1>
    <SetupFields setup={edit @draft}/>
    <footer><button class="primary">"Create the game"</button></footer>
  </form>
}

pub view SetupDialog(code: Str, setup: Setup, on.close) {
  var draft = Draft.of(setup)

  <dialog.Dialog class="setup" aria-label="Change the setup" on.close={on.close()}>
    <form
      edits={edit @draft}
      key={code}
      on.submit={
        await Server.hosting.change(code, form)
        on.close()
      }
    >
      <h2>"Change the setup"</h2>
      <SetupFields setup={edit @draft}/>
      <footer>
        <button type="button" on.click={on.close()}>"Cancel"</button>
        <button class="primary">"Save"</button>
      </footer>
    </form>
  </dialog.Dialog>
}

view SetupFields(edit setup: Draft<Setup>) {
  live typed = @setup.words.text()

  fn add(pack: Pack) {
    editing.enter(edit @setup.words, "{@typed.trim()}\n{pack.words()}".trim())
  }

  <Field label="Name of the game" value={edit @setup.title} required autofocus/>
  <div>
    <label>
      "Words"
      <textarea value={edit @setup.words} placeholder="kite, owl, anchor, …" required></textarea>
      <small>
        "Separate them with commas or lines. With {labels_per_icon} for each designer, no two icons will share a label."
      </small>
    </label>
  </div>
  <div class="row">
    for pack in Pack.all {
      <button type="button" class="small" on.click={add(pack)}>"+ {pack.label}"</button>
    }
    <output class="end muted">{split_words(@typed).size.with_noun("word", "words")}</output>
  </div>
  <div class="columns">
    <label>
      "Sizes"
      <select value={edit @setup.first_side}>
        for length in Length.all {
          <option value="{length.first_side}">
            "{length.label}: {describe_sizes(length.first_side)}"
          </option>
        }
      </select>
      <small>"How wide the icons are, round by round."</small>
    </label>
    <div>
      <label>
        "Guesses needed to decide an icon"
        <input type="number" value={edit @setup.guesses_needed} required/>
        <small>
          "With fewer, it waits at its size. "
          if @setup.has_fresh_eyes.value() == true {
            "You'll need this many players for each size, and one more."
          } else {
            "You'll need at least one more player than this."
          }
        </small>
      </label>
    </div>
  </div>
  <label>
    <input type="checkbox" role="switch" checked={edit @setup.has_fresh_eyes}/>
    "Fresh eyes"
    <small>"At every size, an icon gets a new panel of judges who haven't seen it."</small>
  </label>
}
