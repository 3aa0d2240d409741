// Before the words are dealt, players pass the code on and say whether they'll draw.
import browser
import icons { Icon }
import widgets/toasts
import ../../share/picture { sides_from }
import ../../src/games { Board }
import ../../src/lobby

pub view LobbyPanel(board: Board) {
  live is_designer = Server.lobby.set_designer.pending_for(board.code)?.is_designer
    else board.players.any(player => player.is_me and player.is_designer)

  <div class="card stack">
    <p class="muted">"Others join with this code, or by opening this page's address."</p>
    <div class="row">
      <strong class="code">{board.code}</strong>
      <button class="end" on.click={await copy_link(board.code)}>
        <Icon name={icons.link}/>
        "Copy the link"
      </button>
    </div>
    <hr/>
    <label>
      <input
        type="checkbox"
        role="switch"
        checked={@is_designer}
        on.change={Server.lobby.set_designer(board.code, checked)}
      />
      "Deal me a word to draw"
    </label>
  </div>
  <dl class="stats">
    <div>
      <dt>"Sizes"</dt>
      <dd>{sides_from(board.first_side).map(side => "{side}").join(" → ")}</dd>
    </div>
    <div><dt>"Guesses needed to eliminate an icon"</dt><dd>"{board.guesses_needed}"</dd></div>
  </dl>
  if not board.words.is_empty() {
    <div class="stack">
      <h2>"Your {board.words.size} words"</h2>
      <p class="muted">"Only you see this list, and you won't be told who gets what."</p>
      <p class="row words">
        for word in board.words { <span class="badge">{word}</span> }
      </p>
    </div>
  }
}

fn copy_link(code: Text) {
  if await Clipboard.write("{window.origin}/games/{code}") {
    toasts.show("The link has been copied.", kind: :success)
  } else {
    toasts.show("The link couldn't be copied. Use this page's address.", kind: :error)
  }
}
