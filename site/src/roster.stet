// Who is playing, how far each of them has got, and whether others may join.
import avatar { Avatar }
import icons { Icon }
import ../../src/games { Board, Listed, Progress }
import ../../src/lobby

pub view Roster(board: Board) {
  <div class="roster">
    <div class="row">
      <h2>{board.players.size.with_noun("player", "players")}</h2>
      if board.is_host { <CloseButton board={board}/> }
    </div>
    if board.is_closed {
      <p class="muted">"The host has closed this game to newcomers."</p>
    }
    <ul class="list" tabindex="-1">
      for player in board.players {
        <li>
          <Avatar name={player.name}/>
          <div>
            <span class="name">{player.name}</span>
            <small>{describe(player)}</small>
          </div>
          if board.phase is :lobby { <RemoveButton board={board} player={player}/> }
          <ProgressBadge progress={player.progress} is_guessing={board.phase is :guessing}/>
        </li>
      }
    </ul>
    if board.phase is not :lobby and not board.is_closed {
      <p class="muted">"More guessers can join with the code " <strong>{board.code}</strong> "."</p>
    }
  </div>
}

view CloseButton(board: Board) {
  <button
    class="small end"
    on.click={await Server.lobby.set_closed(board.code, not board.is_closed)}
  >
    if board.is_closed { "Reopen to newcomers" } else { "Close to newcomers" }
  </button>
}

fn describe(player: Listed) -> Text {
  var text: Text = if player.is_designer { "Designer" } else { "Guesser" }
  if player.is_host { text.add(", host") }
  if player.is_me { text.add(" (you)") }
  text
}

view ProgressBadge(progress: Progress, is_guessing: Bool) {
  if progress.done < progress.total {
    <span class="badge">
      if is_guessing { "{progress.done} of {progress.total}" } else { "Drawing" }
    </span>
  } else if progress.total > 0 {
    <span class="badge success">"Done"</span>
  }
}

view RemoveButton(board: Board, player: Listed) {
  if not player.is_host and (player.is_me or board.is_host) {
    label: Text = if player.is_me { "Leave the game" } else { "Remove {player.name}" }
    <button
      class="ghost icon"
      aria-label={label}
      data-tip={label}
      on.click={await Server.lobby.remove(board.code, player.id)}
    >
      <Icon name={icons.x}/>
    </button>
  }
}
