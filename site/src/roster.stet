// Who is playing, and how far each of them has got.
import avatar { Avatar }
import icons { Icon }
import ../../src/games { Board, Listed, Progress }
import ../../src/lobby

pub view Roster(board: Board) {
  <div class="roster">
    <h2>{board.players.size.with_noun("player", "players")}</h2>
    <ul class="list" tabindex="-1">
      for player in board.players {
        <li>
          <Avatar name={player.name}/>
          <div>
            <span class="name">{player.name}</span>
            <small>{describe(player)}</small>
          </div>
          if board.phase is :lobby { <RemoveButton board={board} player={player}/> }
          <ProgressBadge progress={player.progress} is_guessing={board.phase is :guessing}/>
        </li>
      }
    </ul>
    if board.phase is not :lobby {
      <p class="muted">"More guessers can join with the code " <strong>{board.code}</strong> "."</p>
    }
  </div>
}

fn describe(player: Listed) -> Text {
  var text: Text = if player.is_designer { "Designer" } else { "Guesser" }
  if player.is_host { text.add(", host") }
  if player.is_me { text.add(" (you)") }
  text
}

view ProgressBadge(progress: Progress, is_guessing: Bool) {
  if progress.done < progress.total {
    <span class="badge">
      if is_guessing { "{progress.done} of {progress.total}" } else { "Drawing" }
    </span>
  } else if progress.total > 0 {
    <span class="badge success">"Done"</span>
  }
}

view RemoveButton(board: Board, player: Listed) {
  if not player.is_host and (player.is_me or board.is_host) {
    label: Text = if player.is_me { "Leave the game" } else { "Remove {player.name}" }
    <button
      class="ghost icon"
      aria-label={label}
      data-tip={label}
      on.click={await Server.lobby.remove(board.code, player.id)}
    >
      <Icon name={icons.x}/>
    </button>
  }
}
