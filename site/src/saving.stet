// Saves an artist's work as it's made.
import calls
import page
import router
import ../../share/picture { Picture }
import ../../share/revision { overtaken_code }
import ../../src/drawing { Easel }
import ../../src/games
import ./sheet { Change, Saved, Sheet }

// Give its view a new key for each round and word, so that no unsaved stroke outlasts them.
pub helper autosave(code: Text, round: Int, easel: Easel) {
  // Code that has just waited may still have the last `easel`, so it has to read this instead.
  pub var sheet = Sheet(page.uuid(), saved_on(easel))

  live is_stalled = @sheet.due() is not none and not save_soon.running and not save.running

  task follow_server {
    restart on easel

    @sheet.hear(saved_on(easel))
  }

  pub fn draw(picture: Picture) {
    @sheet.draw(picture)
    save_soon()
  }

  pub fn retrace(picture: Picture) {
    @sheet.retrace(picture)
    save_soon()
  }

  pub fn hand_in() {
    is_first_drawing = easel.allowance is none  // An icon gets an allowance when it shrinks.

    // The server would refuse this each time that it was tried.
    if is_first_drawing and @sheet.picture().is_blank() {
      fail calls.invalid("Draw something first.")
    }

    @sheet.hand_in()
    save()
  }

  // Returns the grid once it's saved, or has been overtaken by another device.
  pub fn catch_up() -> Picture {
    while await send() {}
    @sheet.picture()
  }

  // Returns whether it saved anything.
  fn send() -> Bool {
    sent = @sheet.due() else return false
    Change { picture, is_ready, origin, .. } = sent
    await Server.drawing.save(code, round, picture, is_ready, easel.word, origin) catch refusal {
      // The sheet is about to hear of the other device's work, and the easel will then say so.
      if refusal.code == overtaken_code { return false }
      fail refusal
    }

    @sheet.confirm(sent)
    true
  }

  // Each sends the newest picture, and those that are queued behind it then have nothing to do.
  action save() {
    queue if running

    _ = await send()
  }

  // A change doesn't put off the save that's coming, since the artist may never pause.
  action save_soon() {
    skip if running

    await sleep(300ms)
    save()
  }

  // A save is given up on in a long outage, so this tries again once the server answers.
  task save_after_outage {
    run while @is_stalled

    loop {
      await sleep(5s)
      _ = await Server.games.board(code) catch _ { continue }
      save()
    }
  }

  // If the game has moved on in that outage, the server's refusal tells the artist what was lost.
  task save_on_closing {
    on_exit(() => {
      if @is_stalled { save() }
    })

    // `on_exit` runs as this task ends, so the task has to last until its view goes.
    await until false
  }

  task guard_unsaved {
    run while @sheet.unsaved is not none

    await router.ask_before_leaving("Your drawing isn't saved yet. Leave anyway?")
  }
}

fn saved_on(easel: Easel) -> Saved {
  Saved { picture: easel.picture, is_ready: easel.is_ready, revision: easel.revision }
}
