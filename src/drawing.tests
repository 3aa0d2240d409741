import server/scenarios { kill, start }
import ./account { joined }
import ./main { play }
import ./party { corner, dealt, guest }
import ./rounds

with scenarios

test "a drawing is saved for its artist alone, and lasts through a restart" {
  play(() => {
    party = dealt()
    party.ann.send(Server.drawing.save(party.code, 1, corner(), false))
    kill()
    start([])
    expect party.board(party.ann).easel?.picture == corner()
    expect party.board(party.bo).easel?.picture == Picture.blank(12)
  })
}

test "a drawing needs a designer, the right size, and some ink to be handed in" {
  play(() => {
    party = dealt()
    (code, ann) = (party.code, party.ann)
    expect joined("Mal").send(Server.drawing.save(code, 1, corner(), true)) fails e
      and e.kind is :not_found
    expect guest("Di", code).send(Server.drawing.save(code, 1, corner(), true)) fails e
      and e.message == "You weren't dealt a word in this game."
    expect ann.send(Server.drawing.save(code, 1, Picture.blank(16), false)) fails e
      and e.message == "Your icon has to be 12 squares wide."
    expect ann.send(Server.drawing.save(code, 1, Picture.blank(12), true)) fails e
      and e.message == "Draw something first."
  })
}

test "the host opens the guessing once something is drawn, and then nobody can draw" {
  play(() => {
    party = dealt()
    (code, hal, ann) = (party.code, party.hal, party.ann)
    opening = Server.rounds.open_guessing(code, 1)
    expect hal.send(opening) fails e and e.message == "Nobody has drawn anything yet."
    ann.send(Server.drawing.save(code, 1, corner(), false))
    expect ann.send(opening) fails e and e.kind is :forbidden
    hal.send(opening)
    expect hal.send(opening) fails e and e.message == "The game has already moved on."
    expect ann.send(Server.drawing.save(code, 1, corner(), true)) fails e
      and e.message == "The game has moved on, so that change to your icon wasn't saved."
  })
}
