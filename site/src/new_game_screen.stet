// Where a host sets a game up.
import router
import ../../share/picture { Side, sides_from }
import ../../share/words { labels_per_icon, split_words }
import ../../src/hosting
import ./layout { Field, Shell }
import ./word_packs { Pack }

table Length | label: Str | first_side: Side {
  quick      | "Quick"    | 12
  classic    | "Classic"  | 16
  long       | "Long"     | 20
}

view NewGame() at "/new" in Shell {
  <title>"Host a game"</title>
  <form
    class="card"
    on.submit={
      code = await Server.hosting.create(form)
      router.push("/games/{code}")
    }
  >
    <h1>"Host a game"</h1>
    <Field label="Name of the game" name="title" placeholder="Friday doodles" required autofocus/>
    <WordsField/>
    <div class="columns">
      <label>
        "Sizes"
        <select name="first_side" value="16">
          for length in Length.all {
            sides = sides_from(length.first_side).map(side => "{side}").join(" → ")
            <option value="{length.first_side}">"{length.label}: {sides}"</option>
          }
        </select>
        <small>"How many squares wide the icons are, round by round."</small>
      </label>
      <div>
        <label>
          "Guesses needed to eliminate an icon"
          <input name="guesses_needed" type="number" value="2" required/>
          <small>"You'll need at least one more player than this."</small>
        </label>
      </div>
    </div>
    <footer><button class="primary">"Create the game"</button></footer>
  </form>
}

view WordsField() {
  var typed = ""
  live count = split_words(@typed).size

  fn add(pack: Pack) { @typed = "{@typed.trim()}\n{pack.words()}".trim() }

  <div>
    <label>
      "Words"
      <textarea
        name="words"
        value={edit @typed}
        placeholder="kite, owl, anchor, …"
        required
      ></textarea>
      <small>
        "Separate them with commas or lines. It's best to have {labels_per_icon} for each designer, so that no two icons share a label."
      </small>
    </label>
  </div>
  <div class="row">
    for pack in Pack.all {
      <button type="button" class="small" on.click={add(pack)}>"+ {pack.label}"</button>
    }
    <output class="end muted">{@count.with_noun("word", "words")}</output>
  </div>
}
