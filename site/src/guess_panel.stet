// The icons that are in play, each with its labels to pick from.
import widgets/dialog
import ../../src/games { Board }
import ../../src/guessing { Card, CoveredCard }
import ./pixels { Cover, Pixels, size_name }

pub view GuessPanel(board: Board) {
  live cards = board.cards.sorted_by(card => (card.turn != :this_round, card.is_mine))

  if board.has_fresh_eyes and not board.cards.any(card => card.turn == :this_round) {
    <p class="alert">"You have no icons to judge in this round."</p>
  } else {
    <p class="muted">"What does each icon mean? You can change your mind until the round ends."</p>
  }
  <div class="cards">
    for card in @cards { <IconCard board={board} card={card}/> }
  </div>
  if not board.covered_cards.is_empty() {
    <p class="muted">"An icon stays covered until you're on its panel, or it's out of play."</p>
    <div class="cards">
      for card in board.covered_cards { <CoveredIconCard board={board} card={card}/> }
    </div>
  }
}

view CoveredIconCard(board: Board, card: CoveredCard) {
  <article class="card covered" aria-label="Icon {card.number}">
    <CardHeading name="Icon {card.number}" side={card.side}/>
    <div class="mount"><Cover label="Icon {card.number}"/></div>
    <div class="row foot">
      <GuessCount count={card.guess_count} needed={board.guesses_needed}/>
    </div>
  </article>
}

view CardHeading(name: Str, side: Int) {
  <div class="row">
    <h2>{name}</h2>
    <small class="end muted">{size_name(side)}</small>
  </div>
}

view GuessCount(count: Int, needed: Int) {
  <small class="muted count">
    {count.with_noun("guess", "guesses")}
    if count < needed { ", needs {needed}" }
  </small>
}

view IconCard(board: Board, card: Card) {
  live name: Text = if card.is_mine { "Your icon" } else { "Icon {card.number}" }

  <article class="card" class.mine={card.is_mine} aria-label={@name}>
    <CardHeading name={@name} side={card.picture.side}/>
    <div class="mount">
      <Pixels picture={card.picture} scale={144 / board.first_side} label="{@name}, enlarged"/>
      <span class="true-size" data-tip="Its true size">
        <Pixels picture={card.picture} scale={1} label="{@name}, at its true size"/>
      </span>
    </div>
    if card.answer is some(answer) {
      <p class="answer">"It means " <strong>{answer}</strong></p>
    } else {
      <Labels board={board} card={card}/>
    }
    if card.turn is some(:larger_size(side)) {
      <small class="muted">
        "At {size_name(side)} you were on its panel, so fresh eyes judge it now."
      </small>
    }
    <div class="row foot">
      <GuessCount count={card.guess_count} needed={board.guesses_needed}/>
      if card.answer is none and card.my_guess is not none and not card.may_guess {
        <small class="muted">"Yours stands"</small>
      }
      if card.may_peek {
        <button
          class="ghost small end"
          on.click={await peek(board.code, card.number, board.has_fresh_eyes)}
        >
          "Peek"
        </button>
      }
    </div>
  </article>
}

fn peek(code: Text, number: Int, has_fresh_eyes: Bool) {
  detail = if has_fresh_eyes {
    "Your guess still counts, and you won't be able to change it."
  } else {
    "You won't be able to judge it again, at any size. A guess that you've made still counts."
  }

  if await dialog.confirm("See icon {number}'s word?", detail, accept: "Show me") {
    await Server.guessing.peek(code, number)
  }
}

view Labels(board: Board, card: Card) {
  // A pick shows at once, and goes back if it's refused.
  live sending = Server.guessing.guess.pending.last_where(call => call.args.number == card.number)
  live picked = @sending?.args.label else card.my_guess

  <div class="labels">
    for label in card.labels {
      <button
        aria-pressed={@picked == label}
        disabled={not card.may_guess}
        on.click={Server.guessing.guess(board.code, board.round, card.number, label)}
      >
        {label}
      </button>
    }
  </div>
}
