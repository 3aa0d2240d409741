// Where an artist draws their word, or retouches their icon. Each change is saved as it's made.
import icons { Icon }
import ../../share/picture { Picture }
import ../../src/drawing { Easel }
import ../../src/results { Stage }
import ./editor { Editor }
import ./fates { Tally }
import ./pixels { forecast, Pixels, size_name, Strip }

pub view EaselPanel(code: Text, round: Int, easel: Easel, last_stage: Stage?) {
  // Once everything is saved, the server's picture is shown, so a second device keeps up.
  var unsaved: Picture? = none
  live picture = @unsaved else easel.picture

  // Saves go one at a time, so they can't overtake each other. Each sends the newest picture, and
  // those that are queued behind it then have nothing to do.
  action save(is_ready: Bool) {
    queue if running

    if @unsaved is none and not is_ready { return }
    sent = copy @picture
    await Server.drawing.save(code, round, sent, is_ready)
    if @unsaved == sent { @unsaved = none }
  }

  action save_after_pause() {
    restart if running

    await sleep(300ms)
    save(false)
  }

  <div class="easel">
    <div class="brief">
      <p class="muted">"Your secret word"</p>
      <p class="word">{easel.word}</p>
    </div>
    <div class="paper">
      <Editor
        picture={@picture}
        allowance={easel.allowance}
        on.draw={
          @unsaved = value
          save_after_pause()
        }
      />
    </div>
    <div class="stack">
      <p class="muted">
        if easel.allowance is some(limit) {
          "It survived, and has shrunk. You may change {limit.changes.with_noun("square", "squares")}."
        } else {
          "Click or drag to tick squares. Start on a black one to erase."
        }
      </p>
      if last_stage is some(stage) { <LastStage stage={stage}/> }
      <div>
        <h3>"How it will look"</h3>
        <Strip pictures={forecast(@picture)} scale={3} label="Your icon"/>
      </div>
      if easel.is_ready and @unsaved is none {
        <p class="alert success" role="status">
          "Handed in. You can still change it until the guessing starts."
        </p>
      } else {
        <div class="row">
          <button class="primary" on.click={save(true)}>
            <Icon name={icons.check}/>"I'm done"
          </button>
          <small class="muted">
            if @unsaved is none { "Saved" } else { "Not saved yet" }
          </small>
        </div>
      }
    </div>
  </div>
}

// Knowing what the icon was mistaken for tells its artist where to spend their changes.
view LastStage(stage: Stage) {
  <div>
    <h3>"How it did at {size_name(stage.picture.side)}"</h3>
    <div class="row">
      <div class="mount">
        <Pixels picture={stage.picture} scale={3} label="Your icon, before it shrank"/>
      </div>
      <Tally stage={stage}/>
    </div>
  </div>
}
