import test_tabs { BrowserTab, css }
import server/scenarios { TestClient }
import ./account { joined }
import ./drawing
import ./guessing
import ./lobby
import ./main { play }
import ./party {
  corner, dealt, drawn, drawn_by_hal, flipped, four_words, gathered, guest, Party, picture_shown,
}
import ./rounds

with scenarios

fn story_for(party: Party, viewer: TestClient, number: Int) -> Story {
  copy party.board(viewer).stories.first_where(it => it.number == number) else panic("no such icon")
}

fn own_number(party: Party, artist: TestClient) -> Int {
  party.board(artist).stories.first_where(it => it.is_mine)?.number else panic("they have no icon")
}

test "while an icon is in play, only its artist learns how it did, and only at past sizes" {
  play(() => {
    party = drawn()
    number = party.card_by(party.ann).number
    party.judge(party.ann, right: [party.bo, party.cy], wrong: [party.hal])
    expect story_for(party, party.ann, number).stages.is_empty()
    party.end_round()

    expect story_for(party, party.ann, number).stages.map(it => (it.right, it.guesses)) == [(2, 3)]
    for other in [party.hal, party.bo] {
      expect story_for(party, other, number) is Story { word: none, artist: none, stages: [], .. }
    }
  })
}

test "an eliminated icon's word stays hidden if it's a label on the others" {
  play(() => {
    party = drawn(four_words)
    number = party.card_by(party.ann).number
    party.judge(party.ann, wrong: [party.bo, party.cy])
    party.end_round()
    expect story_for(party, party.bo, number)
      is Story { status: :eliminated, word: none, stages: [], .. }
  })
}

test "the commonest mistake is listed first" {
  play(() => {
    party = drawn()
    anns = party.card_by(party.ann)
    decoys = anns.labels.filter(label => label != anns.answer)
    for (player, at) in [(party.bo, 0), (party.cy, 2), (party.hal, 2)] {
      player.send(Server.guessing.guess(party.code, 1, anns.number, decoys[at]))
    }

    party.end_round()
    expect story_for(party, party.bo, anns.number).stages[0].mistakes
      == [Mistake { label: decoys[2], count: 2 }, Mistake { label: decoys[0], count: 1 }]
  })
}

// ## Through the page

test "between rounds, everyone sees what became of each icon" with test_tabs {
  play(() => {
    party = drawn()
    (hal, ann, bo, cy) = (party.hal, party.ann, party.bo, party.cy)
    ((_, anns_decoy), (bos_word, bos_decoy)) = (party.labels_of(ann), party.labels_of(bo))
    anns_number = party.card_by(ann).number
    party.judge(ann, right: [bo, cy], wrong: [hal])
    party.judge(bo, right: [ann], wrong: [cy, hal])
    party.end_round()
    ann.send(Server.drawing.save(party.code, 2, flipped(corner(10), [99]), false))

    tab = party.open(cy)
    expect tab.texts(css(".fates .fate"))
      == ["Shrunk to 10 × 10", "Needs more guesses", "Needs more guesses", "Out at 12 × 12"]
    expect tab.texts(css(".fates h3"))[3] == "{bos_word} by Bo"
    expect tab.texts(css(".tally")) == ["1 of 3 right 2 said {bos_decoy}"]
    expect picture_shown(tab, "Icon {anns_number}") == corner(10)
    expect party.open(ann).texts(css(".easel .tally")) == ["2 of 3 right 1 said {anns_decoy}"]
  })
}

test "with shared labels, an icon that's out shows its artist and fate, but not its word"
    with test_tabs {
  play(() => {
    party = dealt(four_words)
    party.hand_in([party.hal, party.ann, party.bo])
    party.open_guessing()
    (anns, cys) = (own_number(party, party.ann), own_number(party, party.cy))
    party.judge(party.ann, wrong: [party.bo, party.cy])
    party.end_round()

    tab = party.open(party.bo)
    expect tab.is_visible("Out of play")
    expect tab.texts(css(".fates article")) == [
      "Icon {anns} by Ann Out at 12 × 12 Its word is a secret until the end.",
      "Icon {cys} by Cy Left blank Its word is a secret until the end.",
    ]
  })
}

test "in later rounds, it's the latest size whose guesses are shown" with test_tabs {
  play(() => {
    party = drawn()
    (hal, ann, bo, cy) = (party.hal, party.ann, party.bo, party.cy)
    (_, bos_decoy) = party.labels_of(bo)
    party.judge(ann, right: [cy, bo], wrong: [hal])
    party.judge(bo, right: [cy, ann])
    party.end_round()
    party.open_guessing()
    party.judge(ann, right: [cy, hal])
    party.judge(bo, wrong: [cy, hal])
    party.end_round()
    expect party.open(ann).texts(css(".easel .tally")) == ["2 of 2 right"]

    party.open_guessing()
    tab = party.open(cy)
    expect tab.texts(css(".fates .fate")) == ["Out at 10 × 10"]
    expect tab.texts(css(".fates .tally")) == ["0 of 2 right 2 said {bos_decoy}"]
  })
}

test "a whole game ends with its winner, its table of mistakes and its scores" with test_tabs {
  play(() => {
    party = drawn()
    (hal, ann, bo, cy) = (party.hal, party.ann, party.bo, party.cy)
    ((a, not_a), (b, not_b)) = (party.labels_of(ann), party.labels_of(bo))
    ((c, not_c), (h, not_h)) = (party.labels_of(cy), party.labels_of(hal))
    party.judge(ann, right: [bo, cy], wrong: [hal])
    party.judge(bo, right: [ann, cy, hal])
    party.judge(cy, right: [ann, hal])
    party.judge(hal, right: [cy], wrong: [ann, bo])
    party.end_round()
    party.open_guessing()
    party.judge(ann, right: [cy, hal])
    party.judge(bo, right: [cy, hal])
    party.judge(cy, right: [hal], wrong: [bo])
    party.end_round()
    ann.send(Server.drawing.save(party.code, 3, flipped(corner(8), [63]), true))
    party.open_guessing()
    party.judge(ann, right: [bo, hal], wrong: [cy])
    party.judge(bo, wrong: [ann, cy])
    expect party.board(hal).scores.is_empty()
    party.end_round()

    tab = party.open(cy)
    expect tab.texts(css(".champions h2")) == [Text(a)]
    expect picture_shown(tab, "The winning {a}") == flipped(corner(8), [63])
    expect picture_shown(tab, "{a} at 10") == corner(10)
    expect tab.texts(css(".mistakes th")) == ["Word", "12 × 12", "10 × 10", "8 × 8"]
    expect tab.texts(css(".mistakes tbody tr")) == [
      "{a} by Ann Readable at 8 2 of 3 right 1 said {not_a} 2 of 2 right 2 of 3 right 1 said {not_a}",
      "{b} by Bo Out at 8 × 8 3 of 3 right 2 of 2 right 0 of 2 right 2 said {not_b}",
      "{c} by Cy Out at 10 × 10 2 of 2 right 1 of 2 right 1 said {not_c}",
      "{h} by Hal Out at 12 × 12 1 of 3 right 2 said {not_h}",
    ]

    // Each row has the place, the player, the sizes survived, the right guesses and the points.
    expect tab.texts(css(".scores tbody tr"))
      == ["1 Ann 3 2 11", "2 Bo 2 2 8", "2 Cy 1 5 8", "4 Hal 0 6 6"]
  })
}

test "one right guess of the two that are needed doesn't win, or score for the artist"
    with test_tabs {
  play(() => {
    party = drawn_by_hal(guesses_needed: 2)
    (hal, ann, bo) = (party.hal, party.ann, party.bo)
    (word, _) = party.labels_of(hal)
    for _ in [12, 10] {
      party.judge(hal, right: [ann, bo])
      party.end_round()
      party.open_guessing()
    }

    party.judge(hal, right: [ann])
    party.end_round()
    expect party.board(hal).phase is :guessing and party.card_by(hal).picture.side == 8

    hal.send(Server.rounds.finish(party.code, 4))
    tab = party.open(hal)
    expect tab.count(css(".champions")) == 0 and tab.is_visible("No icon won this time.")
    expect tab.texts(css(".mistakes tbody tr"))
      == ["{word} by Hal Stopped at 8 × 8 2 of 2 right 2 of 2 right 1 of 1 right"]
    expect tab.texts(css(".scores tbody tr"))
      == ["1 Hal 2 0 6", "2 Ann 0 3 3", "3 Bo 0 2 2", "4 Cy 0 0 0"]
  })
}

// Hal's icon is recognized by Ann and Bo at 12 and at 10. Only Ann guesses at 8, and Hal ends it.
fn stopped_at_eight() -> Party {
  party = gathered()
  (code, hal, ann, bo) = (party.code, party.hal, party.ann, party.bo)
  party.choose_designers([hal])
  hal.send(Server.lobby.remove(code, party.id_of(party.cy)))
  party.deal()
  party.hand_in([hal])
  party.open_guessing()
  for _ in [12, 10] {
    party.judge(hal, right: [ann, bo])
    party.end_round()
    party.open_guessing()
  }

  party.judge(hal, right: [ann])
  hal.send(Server.rounds.finish(code, 3))
  party
}

fn expect_one_line_each(tab: BrowserTab, player_count: Int) {
  lines = tab.bounding_boxes(css(".scores tbody tr"))
  expect lines.size == player_count and lines.all(line => line.height < 48.0)
  expect tab.bounding_box(css(".scores")).height < 48.0 * F64(player_count)
  expect not tab.overflows_horizontally(css(".scores"))
}

test "on a phone, each player's score is one line" with test_tabs {
  play(() => {
    party = stopped_at_eight()
    tab = party.open(party.ann)
    tab.resize(390, 800)
    expect tab.is_visible("No icon won this time.")
    expect not tab.screen().lower_ascii().contains("fresh eyes")
    expect tab.texts(css(".scores tbody tr"))
      == ["1 Hal 6 points", "2 Ann 3 points", "3 Bo 2 points"]
    expect_one_line_each(tab, 3)
  })
}

test "a long name doesn't push a score off its line" with test_tabs {
  play(() => {
    party = drawn()
    _ = guest("Wilhelmina-".repeat(5) + "Jo", party.code)
    party.hal.send(Server.rounds.finish(party.code, 1))
    tab = party.open(party.ann)
    tab.resize(390, 800)
    expect_one_line_each(tab, 5)
  })
}

test "ending early eliminates nothing, and reveals every word" with test_tabs {
  play(() => {
    party = drawn(four_words)
    (code, anns) = (party.code, party.card_by(party.ann))
    party.judge(party.ann, wrong: [party.bo, party.cy])
    expect party.ann.send(Server.rounds.finish(code, 1)) fails e and e.kind is :forbidden

    tab = party.open(party.hal)
    tab.click("More")
    tab.click("End the game early")
    tab.click("End the game")
    expect tab.is_visible("No icon won this time.")
    expect tab.count(css(".fate", text: "Stopped at 12 × 12")) == 4
    expect tab.texts(css(".subject strong")).sorted() == ["key", "kite", "owl", "sun"]
    expect party.hal.send(Server.guessing.guess(code, 1, anns.number, "owl")) fails e
      and e.message == "The guessing isn't open."
    expect joined("Di").send(Server.lobby.join(code)) fails e and e.message == "That game is over."
  })
}

test "a game that's ended during the retouching shows the size that nobody guessed at"
    with test_tabs {
  play(() => {
    party = drawn()
    (word, _) = party.labels_of(party.ann)
    party.judge(party.ann, right: [party.bo, party.cy])
    party.end_round()
    party.hal.send(Server.rounds.finish(party.code, 2))

    tab = party.open(party.ann)
    expect tab.texts(css(".mistakes th")) == ["Word", "12 × 12", "10 × 10", "8 × 8"]
    expect tab.texts(css(".mistakes tbody tr:first-child td"))
      == ["{word} by Ann Stopped at 10 × 10", "2 of 2 right", "No guesses", ""]
    tab.resize(390, 800)
    expect_one_line_each(tab, 4)
    expect tab.texts(css(".scores tbody tr"))
      == ["1 Ann 3 points", "2 Bo 1 point", "2 Cy 1 point", "4 Hal 0 points"]
  })
}
