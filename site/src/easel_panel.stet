// Where an artist draws their word, or retouches their icon.
import icons { Icon }
import widgets/dialog
import ../../src/another_word
import ../../src/drawing { Easel }
import ../../src/results { Stage }
import ./editor { Editor }
import ./fates { Tally }
import ./pixels { forecast, Pixels, size_name, Strip }
import ./saving

pub view EaselPanel(code: Text, easel: Easel, autosave: saving.autosave, last_stage: Stage?) {
  live picture = autosave.sheet.picture()
  live is_saved = autosave.sheet.unsaved is none

  <div class="easel">
    <div class="brief">
      <p class="muted">"Your secret word"</p>
      <div class="row">
        <p class="word">{easel.word}</p>
        if easel.may_change_word {
          <button class="small" on.click={await ask_for_another_word(code)}>"Another word"</button>
        }
      </div>
    </div>
    <div class="paper">
      <Editor
        picture={@picture}
        allowance={easel.allowance}
        outside_changes={autosave.sheet.outside_changes}
        on.draw={autosave.draw(value)}
        on.retrace={autosave.retrace(value)}
      />
    </div>
    <div class="stack">
      <p class="muted">
        if easel.allowance is some(limit) {
          "It survived, and has shrunk. You may change {limit.changes.with_noun("square", "squares")}."
        } else {
          "Click or drag to tick squares. Start on a black one to erase."
        }
      </p>
      if last_stage is some(stage) { <LastStage stage={stage}/> }
      <div>
        <h3>"How it will look"</h3>
        <Strip pictures={forecast(@picture)} scale={3} label="Your icon"/>
      </div>
      if autosave.sheet.is_overtaken() {
        <p class="alert warning" role="alert">
          "These squares aren't saved, because your icon was changed on another device. To keep "
          "them, draw here or press \"I'm done\". To keep that change instead, reload this page."
        </p>
      }
      if @is_saved and autosave.sheet.saved.is_ready {
        <p class="alert success" role="status">
          "Handed in. You can still change it until the guessing starts."
        </p>
      } else {
        <div class="row">
          <button class="primary" on.click={autosave.hand_in()}>
            <Icon name={icons.check}/>"I'm done"
          </button>
          <small class="muted">
            if @is_saved { "Saved" } else { "Not saved yet" }
          </small>
        </div>
      }
    </div>
  </div>
}

fn ask_for_another_word(code: Text) {
  detail = "Your drawing will be lost. You can do this only once in a game."
  if await dialog.confirm(
    "Give up this word?",
    detail,
    accept: "Get another word",
    is_destructive: true,
  ) {
    await Server.another_word.ask(code)
  }
}

// Knowing what the icon was mistaken for tells its artist where to spend their changes.
view LastStage(stage: Stage) {
  <div>
    <h3>"How it did at {size_name(stage.picture.side)}"</h3>
    <div class="row">
      <div class="mount">
        <Pixels picture={stage.picture} scale={3} label="Your icon, before it shrank"/>
      </div>
      <Tally stage={stage}/>
    </div>
  </div>
}
