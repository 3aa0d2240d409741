// Where an artist draws their word, or retouches their icon. Each change is saved as it's made.
// Give it a new key for each round and word, so that no unsaved stroke or undo outlasts them.
import icons { Icon }
import router
import widgets/dialog
import ../../share/picture { Picture }
import ../../src/another_word
import ../../src/drawing { Easel }
import ../../src/games
import ../../src/results { Stage }
import ./editor { Editor }
import ./fates { Tally }
import ./pixels { forecast, Pixels, size_name, Strip }

pub view EaselPanel(code: Text, round: Int, easel: Easel, last_stage: Stage?) {
  // Once everything is saved, the server's picture is shown, so a second device keeps up.
  var unsaved: Picture? = none
  live picture = @unsaved else easel.picture
  var drawn_over = easel.picture  // the saved picture that the unsaved changes were made to

  // Saves go one at a time, so they can't overtake each other. Each sends the newest picture, and
  // those that are queued behind it then have nothing to do.
  action save(is_ready: Bool) {
    queue if running

    if @unsaved is none and not is_ready { return }
    sent = copy @picture
    await Server.drawing.save(code, round, sent, is_ready, easel.word)
    if @unsaved == sent { @unsaved = none }
    @drawn_over = sent
  }

  // A change doesn't put off the save that's coming, since the artist may never pause.
  action save_soon() {
    skip if running

    await sleep(300ms)
    save(false)
  }

  // A save is given up on in a long outage. It isn't tried again if the artist has carried on with
  // another device, whose work it would wipe out.
  task save_after_outage {
    run while @unsaved is not none and not save_soon.running and not save.running

    loop {
      await sleep(5s)
      board = await Server.games.board(code) catch _ { continue }
      if board?.easel?.picture != @drawn_over { return }
      save(false)
    }
  }

  task guard_unsaved {
    run while @unsaved is not none

    await router.ask_before_leaving("Your drawing isn't saved yet. Leave anyway?")
  }

  <div class="easel">
    <div class="brief">
      <p class="muted">"Your secret word"</p>
      <div class="row">
        <p class="word">{easel.word}</p>
        if easel.may_change_word {
          <button class="small" on.click={await ask_for_another_word(code)}>"Another word"</button>
        }
      </div>
    </div>
    <div class="paper">
      <Editor
        picture={@picture}
        allowance={easel.allowance}
        on.draw={
          if @unsaved is none { @drawn_over = easel.picture }
          @unsaved = value
          save_soon()
        }
      />
    </div>
    <div class="stack">
      <p class="muted">
        if easel.allowance is some(limit) {
          "It survived, and has shrunk. You may change {limit.changes.with_noun("square", "squares")}."
        } else {
          "Click or drag to tick squares. Start on a black one to erase."
        }
      </p>
      if last_stage is some(stage) { <LastStage stage={stage}/> }
      <div>
        <h3>"How it will look"</h3>
        <Strip pictures={forecast(@picture)} scale={3} label="Your icon"/>
      </div>
      if easel.is_ready and @unsaved is none {
        <p class="alert success" role="status">
          "Handed in. You can still change it until the guessing starts."
        </p>
      } else {
        <div class="row">
          <button class="primary" on.click={save(true)}>
            <Icon name={icons.check}/>"I'm done"
          </button>
          <small class="muted">
            if @unsaved is none { "Saved" } else { "Not saved yet" }
          </small>
        </div>
      }
    </div>
  </div>
}

fn ask_for_another_word(code: Text) {
  detail = "Your drawing will be lost. You can do this only once in a game."
  if await dialog.confirm(
    "Give up this word?",
    detail,
    accept: "Get another word",
    is_destructive: true,
  ) {
    await Server.another_word.ask(code)
  }
}

// Knowing what the icon was mistaken for tells its artist where to spend their changes.
view LastStage(stage: Stage) {
  <div>
    <h3>"How it did at {size_name(stage.picture.side)}"</h3>
    <div class="row">
      <div class="mount">
        <Pixels picture={stage.picture} scale={3} label="Your icon, before it shrank"/>
      </div>
      <Tally stage={stage}/>
    </div>
  </div>
}
