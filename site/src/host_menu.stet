// The host's ways to stop a game.
import calls
import icons { Icon }
import router
import widgets/dialog
import widgets/menus
import ../../src/game { Phase }
import ../../src/games { Board }
import ../../src/hosting
import ../../src/rounds

pub view HostMenu(board: Board) {
  <menus.Menu class="ghost icon" aria-label="More">
    view label() { <Icon name={icons.ellipsis}/> }
    if board.phase is :guessing | :retouching {
      <menus.MenuItem on.click={await finish(board.code, board.round)}>
        "End the game early"
      </menus.MenuItem>
    }
    <DeleteItem board={board}/>
  </menus.Menu>
}

view DeleteItem(board: Board) {
  live decision = calls.deciding_on(board.phase)

  <menus.MenuItem on.click={await delete(board.code, @decision.seen)}>
    "Delete the game"
  </menus.MenuItem>
}

fn finish(code: Text, round: Int) {
  detail = "No more icons will shrink or be eliminated, and everyone will see the results."
  if await dialog.confirm("End the game now?", detail, accept: "End the game") {
    await Server.rounds.finish(code, round)
  }
}

fn delete(code: Text, phase: calls.Seen<Phase>) {
  detail = "Its icons and results will be gone for everyone."
  if await dialog.confirm("Delete this game?", detail, accept: "Delete", is_destructive: true) {
    await Server.hosting.delete(code, phase)
    router.replace("/")
  }
}
