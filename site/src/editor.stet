// The grid and its tools.
import icons { Icon }
import extra/undo
import widgets/shortcuts { Command }
import ../../share/picture { Allowance, Picture }
import ./brush
import ./grid { Grid }

type Tool = pen | fill
type Action = pick(Tool) | mirror | undo | redo | start_over

// A stroke that begins on a white square draws, and one that begins on a black square erases.
data Stroke { before: Picture, now: Picture, is_black: Bool }

const commands: List<Command<Action>> = [
  Command { id: :pick(:pen), label: "Pen", keys: "p" },
  Command { id: :pick(:fill), label: "Fill", keys: "f" },
  Command { id: :mirror, label: "Mirror", keys: "m" },
  Command { id: :undo, label: "Undo", keys: "mod+z" },
  Command { id: :redo, label: "Redo", keys: "mod+shift+z" },
  Command { id: :start_over, label: "Start over" },
]

// `on.draw` has the new picture after each change, even in the middle of a stroke, and `on.retrace`
// has it after an Undo or a Redo. `outside_changes` counts the pictures that came from elsewhere.
pub view Editor(
  picture: Picture,
  allowance: Allowance?,
  outside_changes: Int,
  on.draw: Picture,
  on.retrace: Picture,
) {
  var tool = Tool.pen
  var is_mirrored = false
  var stroke: Stroke? = none
  var is_over_limit = false  // whether the last stroke tried to change too much
  var history = undo.History<Picture>.new(200)
  var listener = shortcuts.Listener()

  // The old steps, and a stroke that's being held, would take back what was drawn elsewhere.
  task forget_steps {
    restart on outside_changes

    @history.clear()
    @stroke = none
  }

  fn begin_stroke(at: Int) {
    @stroke = Stroke { before: picture, now: picture, is_black: not picture.squares[at] }
    @is_over_limit = false
    paint(if @tool is :fill { brush.region(picture, at) } else { [at] })
  }

  fn paint(squares: List<Int>) {
    var current = copy @stroke else return
    targets = if @is_mirrored { brush.mirrored(picture.side, squares) } else { squares }
    is_whole = brush.paint(edit current.now, targets, current.is_black, allowance)
    if not is_whole { @is_over_limit = true }
    on.draw(current.now)
    @stroke = current
  }

  fn end_stroke() {
    if @stroke.take() is some(ended) and ended.now != ended.before { @history.record(ended.before) }
  }

  fn run(chosen: Action) {
    @is_over_limit = false
    var changed = copy picture
    match chosen {
      :pick(picked) => @tool = picked
      :mirror => @is_mirrored = not @is_mirrored
      :undo => @history.undo(edit changed)
      :redo => @history.redo(edit changed)
      :start_over => {
        changed = allowance?.original else Picture.blank(picture.side)
        if changed != picture { @history.record(picture) }
      }
    }

    if changed == picture { return }
    if chosen is :undo | :redo { on.retrace(changed) } else { on.draw(changed) }
  }

  <div class="editor" on.keydown={if @listener.press(event, commands) is some(id) { run(id) }}>
    <div class="row" role="group" aria-label="Tools">
      <div class="segmented">
        <ToolButton does={:pick(:pen)} aria-pressed={@tool is :pen} on.run={run(value)}/>
        <ToolButton does={:pick(:fill)} aria-pressed={@tool is :fill} on.run={run(value)}/>
      </div>
      <ToolButton does={:mirror} aria-pressed={@is_mirrored} on.run={run(value)}/>
      <div class="row end">
        <ToolButton does={:undo} disabled={not @history.can_undo()} on.run={run(value)}/>
        <ToolButton does={:redo} disabled={not @history.can_redo()} on.run={run(value)}/>
        <ToolButton does={:start_over} on.run={run(value)}/>
      </div>
    </div>
    <Grid
      picture={picture}
      allowance={allowance}
      on.press={begin_stroke(value)}
      on.trace={if @tool is :pen { paint(value) }}
      on.release={end_stroke()}
    />
    if allowance is some(limit) {
      <ChangesLeft used={picture.changes_from(limit.original)} limit={limit.changes}/>
    }
    if @is_over_limit {
      <p class="alert warning" role="alert">
        "That's all of your changes. Put a dotted square back to free one."
      </p>
    }
  </div>
}

view ChangesLeft(used: Int, limit: Int) {
  <p class="row">
    for at in 0..limit { <span class="pip" class.spent={at >= limit - used}></span> }
    <output class="end">"{limit - used} of {limit.with_noun("change", "changes")} left"</output>
  </p>
}

view ToolButton(does: Action, on.run: Action, ...button) {
  command = commands.first_where(it => it.id == does) else return
  <button
    class="icon"
    aria-label={command.label}
    data-tip={command.label}
    data-tip-keys={command.keys.replace("mod", "ctrl")}
    on.click={on.run(does)}
    ...
  >
    match does {
      :pick(:pen) => <Icon name={icons.pencil}/>
      :pick(:fill) => <Icon name={icons.paint_bucket}/>
      :mirror => <Icon name={icons.flip_vertical_2}/>
      :undo => <Icon name={icons.undo_2}/>
      :redo => <Icon name={icons.redo_2}/>
      :start_over => <Icon name={icons.trash}/>
    }
  </button>
}
