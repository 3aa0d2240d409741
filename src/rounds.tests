import tasks
import test_tabs { css }
import server/scenarios { kill, start }
import ./drawing
import ./games { Board }
import ./guessing
import ./main { play }
import ./party { corner, dealt, drawn, drawn_by_hal, gathered }

with scenarios

expect verdict(2, 3, 3) is :recognized and verdict(1, 1, 1) is :recognized
expect verdict(2, 4, 4) is :mistaken and verdict(0, 1, 1) is :mistaken
expect verdict(1, 2, 3) is :undecided and verdict(0, 0, 1) is :undecided
expect verdict(1, 1, 3) is :undecided and verdict(4, 4, 5) is :undecided

test "a recognized icon shrinks, a tie is eliminated, and one with too few guesses waits" {
  play(() => {
    party = drawn()
    (code, hal, ann, bo, cy) = (party.code, party.hal, party.ann, party.bo, party.cy)
    party.judge(ann, right: [bo, cy], wrong: [hal])
    party.judge(bo, right: [ann], wrong: [cy])
    party.judge(cy, wrong: [ann])
    party.end_round()
    expect party.board(ann).easel?.picture == corner(10)
    expect [hal, bo, cy].all(player => party.board(player).easel is none)
    expect cy.send(Server.drawing.save(code, 2, corner(), true)) fails _

    party.open_guessing()
    expect party.board(bo).cards.size == 3 and not party.board(bo).cards.any(it => it.is_mine)
    expect party.card_by(ann).guess_count == 0
    expect party.card_by(cy).guess_count == 1 and party.card_by(cy).picture == corner(12)
    expect party.judge(cy, right: [ann]) fails e
      and e.message == "Your guess from an earlier round stands."

    // The second wrong guess settles it. Nothing shrinks, so there's nothing to retouch.
    party.judge(cy, wrong: [bo])
    party.end_round()
    expect party.board(cy).phase is :guessing and party.board(cy).cards.size == 2
  })
}

test "an icon that everyone has got right still waits for its last guess, and then shrinks" {
  play(() => {
    party = drawn_by_hal(guesses_needed: 3)
    (code, hal, ann, bo, cy) = (party.code, party.hal, party.ann, party.bo, party.cy)
    party.judge(hal, right: [ann, bo])
    party.end_round()
    expect party.board(hal) is Board { phase: :guessing, round: 2, easel: none, .. }
    expect party.card_by(hal).picture == corner(12) and party.card_by(hal).guess_count == 2
    expect hal.send(Server.drawing.save(code, 2, corner(), true)) fails _
    expect party.judge(hal, wrong: [ann]) fails e
      and e.message == "Your guess from an earlier round stands."

    party.judge(hal, wrong: [cy])
    party.end_round()
    expect party.board(hal).easel?.picture == corner(10)
    expect party.board(hal).stories[0].stages.map(it => (it.right, it.guesses)) == [(2, 3)]
  })
}

// access.tests compares what Cy and Hal see of this wait with what they see of the one above.
test "an icon that everyone has got wrong waits too, and is then out" {
  play(() => {
    party = drawn_by_hal(guesses_needed: 3)
    party.judge(party.hal, wrong: [party.ann, party.bo])
    party.end_round()
    expect party.board(party.hal) is Board { phase: :guessing, round: 2, easel: none, .. }

    party.judge(party.hal, right: [party.cy])
    party.end_round()
    story = copy party.board(party.hal).stories[0]
    expect story.status is :eliminated and story.picture == corner(12)
    expect story.stages.map(it => (it.right, it.guesses)) == [(1, 3)]
  })
}

test "a peek at one size bars a guess at the next" {
  play(() => {
    party = drawn()
    party.judge(party.ann, right: [party.bo, party.cy])
    party.bo.send(Server.guessing.peek(party.code, party.card_by(party.ann).number))
    party.end_round()
    party.open_guessing()
    expect party.card_by(party.ann).picture.side == 10
    expect party.judge(party.ann, right: [party.bo]) fails e and e.kind is :forbidden
  })
}

test "only the host ends a round, and it ends once however often they ask" {
  play(() => {
    party = drawn()
    party.judge(party.ann, right: [party.bo, party.hal])
    (anns, ending) = (party.card_by(party.ann), Server.rounds.end_round(party.code, 1, 3))
    expect party.ann.send(ending) fails e and e.kind is :forbidden
    replies = tasks.map_index(3, _ => party.hal.post_call(ending))
    expect replies.count(reply => reply.status() == 200) == 1

    kill()
    start([])
    party.open_guessing()
    expect party.hal.send(ending) fails e and e.message == "The game has already moved on."
    expect party.cy.send(Server.guessing.guess(party.code, 1, anns.number, anns.labels[0])) fails e
      and e.message == "That round ended before your guess came."
  })
}

test "a round ends whole, even if the server crashes or its disk fails" {
  play(() => {
    party = drawn()
    party.judge(party.ann, right: [party.bo, party.cy])
    party.judge(party.bo, right: [party.ann, party.cy])
    same_call = party.hal.with_header("idempotency-key", "first-round")
    ending = Server.rounds.end_round(party.code, 1, 3)
    _ = simulate(() => same_call.post_call(ending))
    same_call.send(ending)
    for artist in [party.ann, party.bo] {
      expect party.board(artist).round == 2 and party.board(artist).easel?.picture == corner(10)
    }
  })
}

// ## Through the page

test "the lobby and the setup say what the required guesses are for" with test_tabs {
  play(() => {
    party = gathered()
    tab = party.open(party.hal)
    expect tab.texts(css("dt")) == ["Sizes", "Guesses needed to decide an icon"]
    tab.click("Change the setup")
    expect tab.has_text(css("dialog"), "Guesses needed to decide an icon")
    expect tab.has_text(css("dialog"), "With fewer, it waits at its size.")
  })
}

test "the host is told that an icon will wait, and its guessers see that it does" with test_tabs {
  play(() => {
    party = drawn_by_hal(guesses_needed: 3)
    party.judge(party.hal, right: [party.ann, party.bo])
    hal = party.open(party.hal)
    hal.click("End the round")
    expect hal.is_visible(
      "An icon that hasn't had 3 guesses waits at its present size, right or wrong."
    )
    hal.click("End it anyway")

    ann = party.open(party.ann)
    expect ann.is_visible("Round 2: guess") and ann.is_visible("12 × 12")
    expect ann.is_visible("2 guesses, needs 3") and ann.is_visible("Yours stands")
    expect ann.is_disabled("owl")
  })
}

test "during the drawing, the host can delete the game but not end it" with test_tabs {
  play(() => {
    party = dealt()
    tab = party.open(party.hal)
    tab.click("More")
    expect tab.is_visible("Delete the game") and not tab.is_visible("End the game early")
    expect party.hal.send(Server.rounds.finish(party.code, 1)) fails e
      and e.message == "The guessing hasn't begun yet."
  })
}

fn forecast(fate: Str) -> Text {
  "When the host ends the round, an icon that has had 2 guesses will {fate} if most were right, "
    + "and is out if not. One with fewer waits."
}

test "players are told what ending the round will do, at whichever sizes are in play"
    with test_tabs {
  play(() => {
    party = drawn()
    (hal, ann, bo, cy) = (party.hal, party.ann, party.bo, party.cy)
    expect party.open(cy).is_visible(forecast("shrink"))
    for _ in [12, 10] {
      party.judge(ann, right: [bo, cy])
      party.end_round()
      party.open_guessing()
    }

    expect party.open(cy).is_visible(forecast("shrink, or win at 8 × 8,"))
    party.judge(hal, wrong: [bo, cy])
    party.judge(bo, wrong: [hal, cy])
    party.judge(cy, wrong: [hal, bo])
    party.end_round()
    expect party.open(cy).is_visible(forecast("win"))
  })
}
