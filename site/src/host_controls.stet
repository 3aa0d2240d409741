// The host's button for the next step, or for anyone else, what they're waiting for.
import widgets/dialog
import ../../share/picture { next_side }
import ../../src/dealing
import ../../src/game { RetouchLimit }
import ../../src/games { Board }
import ../../src/rounds
import ./layout { Field }
import ./saving

// `autosave` is none unless the player has a grid in front of them.
pub view NextStep(board: Board, autosave: saving.autosave?) {
  <div class="card stack">
    <p class="eyebrow">
      if board.is_host { "You're the host" } else { "What's next" }
    </p>
    match board.phase {
      :lobby => <DealStep board={board}/>
      :drawing | :retouching => <OpenGuessingStep board={board} autosave={autosave}/>
      :guessing => <EndRoundStep board={board}/>
      :finished => {}
    }
  </div>
}

view DealStep(board: Board) {
  if board.is_host {
    <p>
      {board.obstacle else "Deal when everyone is here."}
      if board.obstacle is none and not board.is_closed { " Latecomers can still guess." }
    </p>
    if board.words_to_add is some(count) { <SharedLabelsWarning words_to_add={count}/> }
    <button
      class="primary"
      disabled={board.obstacle is not none}
      on.click={await Server.dealing.deal(board.code)}
    >
      "Deal the words"
    </button>
  } else {
    <p>"The host will deal the words when everyone is here."</p>
  }
}

view SharedLabelsWarning(words_to_add: Int) {
  <p class="alert warning" role="status">
    "Icons will share labels: an artist can rule out their own word, nobody can peek, and words "
    "stay secret until the end. "
    "{words_to_add.with_noun("more word", "more words")} would avoid this."
  </p>
}

view OpenGuessingStep(board: Board, autosave: saving.autosave?) {
  // The page's own notice of an outage may go as soon as the host's drawing is saved.
  var was_cut_off = false
  live ready = board.players.sum(player => player.progress.done)
  live artists = board.players.sum(player => player.progress.total)

  // A host who is drawing too has to be judged on what their own grid shows.
  fn save_and_open(round: Int) {
    own_grid = if autosave is some(own) { await own.catch_up() } else { none }
    await Server.rounds.open_guessing(board.code, round, own_grid)
  }

  // `round` is the one that the host was looking at when they pressed.
  fn open_guessing(round: Int) {
    if @ready < @artists {
      var detail = "Each icon will be judged as it stands."
      if board.phase is :drawing { detail.add(" One that hasn't been begun is left out.") }
      if not await dialog.confirm("Not everyone is done", detail, accept: "Start anyway") { return }
    }

    @was_cut_off = false
    await save_and_open(round) catch failure {
      if failure.kind is not :unreachable { fail failure }
      @was_cut_off = true
    }
  }

  <p>"{@ready} of {@artists.with_noun("icon", "icons")} handed in."</p>
  <progress aria-label="Icons handed in" value={@ready} max={@artists}></progress>
  if board.is_host {
    if @was_cut_off {
      <p class="alert warning" role="alert">
        "The guessing hasn't started, because the server couldn't be reached."
      </p>
    }
    <button class.primary={@ready == @artists} on.click={await open_guessing(board.round)}>
      "Start the guessing"
    </button>
  } else {
    <p class="muted">"The host will start the guessing."</p>
  }
}

view EndRoundStep(board: Board) {
  live made = board.players.sum(player => player.progress.done)
  live possible = board.players.sum(player => player.progress.total)
  live sides = board.cards.map(it => it.picture.side) + board.covered_cards.map(it => it.side)
  live may_shrink = @sides.any(side => next_side(side) is not none)
  live may_win = @sides.any(side => next_side(side) is none)
  live needed = board.guesses_needed.with_noun("guess", "guesses")

  fn end_round(code: Text, round: Int, retouch_limit: RetouchLimit) {
    if @made < @possible {
      detail: Text = "An icon that hasn't had {@needed} waits at its present size, right or wrong."
      if not await dialog.confirm("Some guesses aren't in", detail, accept: "End it anyway") {
        return
      }
    }

    await Server.rounds.end_round(code, round, retouch_limit)
  }

  <p>"{@made} of {@possible.with_noun("guess", "guesses")} made."</p>
  <progress aria-label="Guesses made" value={@made} max={@possible}></progress>
  if board.is_host {
    // allow(unchecked-edit): This round's limit is only a suggestion for the next one's.
    <form on.submit={await end_round(board.code, board.round, form)}>
      <div hidden={not @may_shrink}>
        <Field
          label="Squares each may retouch"
          name="retouch_limit"
          type="number"
          value="{board.retouch_limit}"
          required
        />
      </div>
      <button class.primary={@made == @possible}>"End the round"</button>
    </form>
  } else {
    <p class="muted">
      "When the host ends the round, an icon that has had {@needed} will "
      if not @may_win { "shrink" } else if @may_shrink { "shrink, or win at 8 × 8," } else { "win" }
      " if most were right, and is out if not. One with fewer waits."
    </p>
  }
}
