// Before the words are dealt, players pass the code on and say whether they'll draw.
import browser
import icons { Icon }
import widgets/toasts
import ../../share/words { split_words }
import ../../src/games { Board }
import ../../src/hosting { Setup }
import ../../src/lobby
import ./setup_forms { describe_sizes, SetupDialog }

pub view LobbyPanel(board: Board) {
  live is_designer = Server.lobby.set_designer.pending_for(board.code)?.is_designer
    else board.players.any(player => player.is_me and player.is_designer)

  <div class="card stack">
    if not board.is_closed {
      <p class="muted">"Others join with this code, or by opening this page's address."</p>
      <div class="row">
        <strong class="code">{board.code}</strong>
        <button class="end" on.click={await copy_link(board.code)}>
          <Icon name={icons.link}/>
          "Copy the link"
        </button>
      </div>
      <hr/>
    }
    <label>
      <input
        type="checkbox"
        role="switch"
        checked={@is_designer}
        on.change={Server.lobby.set_designer(board.code, checked)}
      />
      "Deal me a word to draw"
    </label>
  </div>
  <dl class="stats">
    <div>
      <dt>"Sizes"</dt>
      <dd>{describe_sizes(board.first_side)}</dd>
    </div>
    <div><dt>"Guesses needed to decide an icon"</dt><dd>"{board.guesses_needed}"</dd></div>
  </dl>
  if board.setup is some(setup) { <WordList code={board.code} setup={setup}/> }
}

view WordList(code: Str, setup: Setup) {
  var is_editing = false
  live listed = split_words(setup.words)

  <div class="stack">
    <div class="row">
      <h2>"Your {@listed.size} words"</h2>
      <button class="end" on.click={@is_editing = true}>"Change the setup"</button>
    </div>
    <p class="row words">
      for word in @listed { <span class="badge">{word}</span> }
    </p>
    <p class="muted">"Only you see this list, and you won't be told who gets what."</p>
  </div>
  if @is_editing {
    <SetupDialog code={code} setup={setup} on.close={@is_editing = false}/>
  }
}

fn copy_link(code: Text) {
  if await Clipboard.write("{window.origin}/games/{code}") {
    toasts.show("The link has been copied.", kind: :success)
  } else {
    toasts.show("The link couldn't be copied. Use this page's address.", kind: :error)
  }
}
