// A game has one address from start to finish. It's also the invitation, for someone who hasn't
// joined yet.
import ../../src/drawing { Easel }
import ../../src/games { Board }
import ../../src/lobby { Invitation }
import ./easel_panel { EaselPanel }
import ./fates { Fates }
import ./guess_panel { GuessPanel }
import ./host_controls { NextStep }
import ./host_menu { HostMenu }
import ./layout { Shell }
import ./lobby_panel { LobbyPanel }
import ./pitch { Pitch }
import ./results_panel { ResultsPanel }
import ./roster { Roster }
import ./saving

view GameScreen(code: Text) at "/games/{code}" in Shell {
  live invitation = await Server.lobby.invitation(code)
  live board = await Server.games.board(code)

  <title>{@invitation.title}</title>
  if @board is some(board) {
    <GameBoard board={board}/>
  } else {
    <InvitationCard code={code} invitation={@invitation}/>
  }
}

view InvitationCard(code: Str, invitation: Invitation) {
  <div class="hero">
    <Pitch/>
    <div class="card stack sign-in">
      <p class="eyebrow">
        if invitation.is_closed {
          "Hosted by {invitation.host}"
        } else {
          "{invitation.host} invites you to"
        }
      </p>
      <h2>{invitation.title}</h2>
      if invitation.is_over {
        <p>"This game is over."</p>
      } else if invitation.is_closed {
        <p>"The host has closed this game to newcomers."</p>
      } else {
        if invitation.has_begun {
          <p>"The words have been dealt, but you can still guess."</p>
        }
        <button class="primary" on.click={await Server.lobby.join(code)}>"Join the game"</button>
      }
    </div>
  </div>
}

view GameBoard(board: Board) {
  // On a phone, a player may have scrolled far down by the time that the game moves on.
  task show_top {
    restart on board.phase, board.round

    Window.scroll_into_view("game-heading")
  }

  <header id="game-heading">
    <hgroup>
      <p class="eyebrow">{board.title}</p>
      <h1 aria-live="polite">{heading(board)}</h1>
    </hgroup>
    if board.phase is :finished {
      <NextGameLink board={board}/>
    }
    if board.is_host { <HostMenu board={board}/> }
  </header>
  <PlayArea board={board}/>
}

// A player has an easel only while there's an icon for them to draw or retouch.
view PlayArea(board: Board) {
  if board.phase is :finished {
    <ResultsPanel board={board}/>
  } else if board.easel is some(easel) {
    // No unsaved stroke or undo outlasts its round or its word.
    <ArtistsTable key={(board.round, easel.word)} board={board} easel={easel}/>
  } else {
    <TableTop board={board}>
      if board.phase is :lobby {
        <LobbyPanel board={board}/>
      } else if board.phase is :guessing {
        <GuessPanel board={board}/>
        <OutOfPlay board={board}/>
      } else {
        <WaitingNote has_fresh_eyes={board.has_fresh_eyes}/>
        <LastRound board={board}/>
      }
    </TableTop>
  }
}

// A host may be an artist too, so their "Start the guessing" shares the grid's autosave.
view ArtistsTable(board: Board, easel: Easel) {
  live autosave = saving.autosave(board.code, board.round, easel)
  live last_stage = copy board.stories.first_where(story => story.is_mine)?.stages.last()

  <TableTop board={board} autosave={@autosave}>
    <EaselPanel code={board.code} easel={easel} autosave={@autosave} last_stage={@last_stage}/>
    <LastRound board={board}/>
  </TableTop>
}

view TableTop(board: Board, autosave: saving.autosave? = none, children: view()) {
  <div class="table-top">
    <div class="stack">children()</div>
    <aside class="stack">
      <NextStep board={board} autosave={autosave}/>
      <FreshEyesNote is_on={board.has_fresh_eyes}/>
      <Roster board={board}/>
    </aside>
  </div>
}

view WaitingNote(has_fresh_eyes: Bool) {
  if has_fresh_eyes {
    <p class="alert">"The artists are at work. The panels are chosen when they're done."</p>
  } else {
    <p class="alert">"The artists are at work. You'll guess when they're done."</p>
  }
}

view OutOfPlay(board: Board) {
  <Fates heading="Out of play" stories={board.stories.filter(it => it.status is not :in_play)}/>
}

view LastRound(board: Board) {
  <Fates heading="After round {board.round - 1}" stories={board.stories}/>
}

view FreshEyesNote(is_on: Bool) {
  <p class="muted fresh-eyes">
    if is_on {
      <strong>"Fresh eyes is on."</strong> " An icon gets a new panel of judges at every size."
    } else {
      "Fresh eyes is off. The same players judge an icon at every size."
    }
  </p>
}

view NextGameLink(board: Board) {
  if board.next_code is some(code) {
    <a class="button primary" href="/games/{code}">"Go to the next game"</a>
  } else if board.is_host {
    <a class="button primary" href="/new?follows={board.code}">"Play again"</a>
  }
}

fn heading(board: Board) -> Text {
  match board.phase {
    :lobby => "Gather your players"
    :drawing => "Round 1: draw"
    :guessing => "Round {board.round}: guess"
    :retouching => "Round {board.round}: retouch"
    :finished => "Results"
  }
}
