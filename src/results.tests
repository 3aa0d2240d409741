import test_tabs { css }
import server/scenarios { TestClient }
import ./drawing
import ./main { play }
import ./party { corner, drawn, flipped, Party, picture_shown }

with scenarios

fn story_for(party: Party, viewer: TestClient, number: Int) -> Story {
  copy party.board(viewer).stories.first_where(it => it.number == number) else panic("no such icon")
}

test "while an icon is in play, only its artist learns how it did, and only at past sizes" {
  play(() => {
    party = drawn()
    number = party.card_by(party.ann).number
    party.judge(party.ann, right: [party.bo, party.cy], wrong: [party.hal])
    expect story_for(party, party.ann, number).stages.is_empty()
    party.end_round()

    expect story_for(party, party.ann, number).stages.map(it => (it.right, it.guesses)) == [(2, 3)]
    for other in [party.hal, party.bo] {
      expect story_for(party, other, number) is Story { word: none, artist: none, stages: [], .. }
    }
  })
}

test "an eliminated icon's word stays hidden if it's a label on the others" {
  play(() => {
    party = drawn("kite, owl, key, sun")
    number = party.card_by(party.ann).number
    party.judge(party.ann, wrong: [party.bo, party.cy])
    party.end_round()
    expect story_for(party, party.bo, number)
      is Story { status: :eliminated, word: none, stages: [], .. }
  })
}

// ## Through the page

test "between rounds, everyone sees what became of each icon" with test_tabs {
  play(() => {
    party = drawn()
    (hal, ann, bo, cy) = (party.hal, party.ann, party.bo, party.cy)
    ((_, anns_decoy), (bos_word, bos_decoy)) = (party.labels_of(ann), party.labels_of(bo))
    anns_number = party.card_by(ann).number
    party.judge(ann, right: [bo, cy], wrong: [hal])
    party.judge(bo, right: [ann], wrong: [cy, hal])
    party.end_round()
    ann.send(Server.drawing.save(party.code, 2, flipped(corner(10), [99]), false))

    tab = party.open(cy)
    expect tab.texts(css(".fates .fate"))
      == ["Shrunk to 10 × 10", "Needs more guesses", "Needs more guesses", "Out at 12 × 12"]
    expect tab.texts(css(".fates h3"))[3] == "{bos_word} by Bo"
    expect tab.texts(css(".tally")) == ["1 of 3 right {bos_decoy} × 2"]
    expect picture_shown(tab, "Icon {anns_number}") == corner(10)
    expect party.open(ann).texts(css(".easel .tally")) == ["2 of 3 right {anns_decoy} × 1"]
  })
}
