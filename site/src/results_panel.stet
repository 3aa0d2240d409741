// The end of a game: the winners, what was mistaken for what at each size, and the scores.
import fields
import extra/data_table { column, Query }
import ../../share/picture { Side, sides_from }
import ../../share/points { points_per_right_guess, points_per_size_passed }
import ../../src/games { Board }
import ../../src/results { Story }
import ../../src/scores { Score }
import ./fates { FateBadge, Tally }
import ./pixels { Pixels, size_name }

// This has room for the largest game.
const one_page = Query { page_size: 100 }

pub view ResultsPanel(board: Board) {
  if board.has_fresh_eyes {
    <p class="muted">"Fresh eyes judged this game: each icon had a new panel at every size."</p>
  }
  <Champions stories={board.stories.filter(story => story.status is :champion)}/>
  <section>
    <h2>"What was mistaken for what"</h2>
    <MistakesTable stories={board.stories} sides={sides_from(board.first_side)}/>
  </section>
  <section>
    <h2>"Scores"</h2>
    <p class="muted">
      "{points_per_size_passed} points for each size that your icon survived, and {points_per_right_guess} for each right guess."
    </p>
    <ScoresTable scores={board.scores}/>
  </section>
}

view Champions(stories: List<Story>) {
  if stories.is_empty() {
    <p class="alert">"No icon won this time."</p>
    return
  }
  <div class="champions">
    for story in stories {
      (some(word), some(picture)) = (story.word, story.picture) else continue
      <article class="card">
        <div class="mount">
          <Pixels picture={picture} scale={13} label="The winning {word}"/>
        </div>
        <div>
          <p class="eyebrow">"Readable at eight"</p>
          <h2>{word}</h2>
          <p class="muted">"by {story.artist else ""}"</p>
          <div class="row">
            for scale in [4, 2, 1] {
              <Pixels picture={picture} scale={scale} label="{word}, {8 * scale} pixels wide"/>
            }
          </div>
        </div>
      </article>
    }
  </div>
}

// `at` is the position of the row's story, from which its other cells are drawn.
data IconRow { at: Int, word: Text }

IconRow is fields.Fields

view MistakesTable(stories: List<Story>, sides: List<Side>) {
  var query = one_page
  live rows = List.filled_by(stories.size, at => IconRow { at, word: stories[at].word else "" })
  live columns =
    [column("word", "Word")] + sides.map(side => column("{side}", size_name(side), has_data: false))
  live table =
    data_table.table(@rows, row => "{row.at}", @columns, @query, on.query: @query = value)

  <data_table.Table table={@table} label="What was mistaken for what" class="mistakes">
    view cell(row, field) {
      story = stories[row.at]
      if field == "word" {
        <div class="subject">
          <p>
            <strong>{row.word}</strong> <small class="muted">" by {story.artist else ""}"</small>
          </p>
          <FateBadge story={story} is_final={true}/>
        </div>
      } else if story.stages.first_where(it => "{it.picture.side}" == field) is some(stage) {
        <div class="stage">
          <div class="mount">
            <Pixels picture={stage.picture} scale={3} label="{row.word} at {field}"/>
          </div>
          <Tally stage={stage}/>
        </div>
      }
    }
  </data_table.Table>
}

view ScoresTable(scores: List<Score>) {
  var query = one_page
  live columns = [
    column("place", "Place", width: 96),
    column("name", "Player"),
    column("sizes_passed", "Sizes survived"),
    column("right_guesses", "Right guesses"),
    column("points", "Points"),
  ]
  live table =
    data_table.table(scores, score => score.id, @columns, @query, on.query: @query = value)

  // As a card, each row would take five lines of a phone.
  <data_table.Table table={@table} label="Scores" class="scores" cards={false}>
    view cell(score, field) {
      "{@table.cell_text(score, field)}"
      if field == "points" {
        <span class="unit">
          if score.points == 1 { " point" } else { " points" }
        </span>
      }
    }
  </data_table.Table>
}
