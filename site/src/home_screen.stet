// The first screen, where someone joins a game, hosts one or goes back to one of theirs.
import locale
import router
import ../../src/game { Phase }
import ../../src/games { Summary }
import ../../src/lobby
import ./layout { Field, Shell }
import ./pitch { Pitch }

view Home() at "/" in Shell {
  live my_games = await Server.games.mine()

  <div class="hero">
    <Pitch/>
    <div class="card stack sign-in">
      <h2>"Play"</h2>
      <form on.submit={await join(form)}>
        <Field
          label="Game code"
          name="code"
          required
          autocomplete="off"
          autocapitalize="characters"
        />
        <button>"Join the game"</button>
      </form>
      <hr/>
      <a class="button primary" href="/new">"Host a game"</a>
    </div>
  </div>
  <section>
    <h2>"Your games"</h2>
    if @my_games.is_empty() {
      <p class="empty">"The games that you host or join will be listed here."</p>
    } else {
      <ul class="list">
        for summary in @my_games { <GameRow summary={summary}/> }
      </ul>
    }
  </section>
}

fn join(code: Text) {
  tidied = code.trim().upper_ascii()
  await Server.lobby.join(tidied)
  router.push("/games/{tidied}")
}

view GameRow(summary: Summary) {
  live players = summary.player_count.with_noun("player", "players")

  <li>
    <div>
      <a href="/games/{summary.code}">{summary.title}</a>
      <small>"Hosted by {summary.host} · {@players} · {locale.date_time(summary.created)}"</small>
    </div>
    <span class="badge" class.primary={summary.phase is not :finished}>
      {phase_name(summary.phase)}
    </span>
  </li>
}

pub table phase_name(phase: Phase) -> Str {
  :lobby      => "Gathering"
  :drawing    => "Drawing"
  :guessing   => "Guessing"
  :retouching => "Retouching"
  :finished   => "Finished"
}
