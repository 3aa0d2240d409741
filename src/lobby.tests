import server/scenarios { anonymous }
import ./account { joined, signed_in }
import ./games
import ./main { play }
import ./party { gathered }

with scenarios

test "players are listed once each, and only the host sees the words" {
  play(() => {
    party = gathered()
    party.ann.send(Server.lobby.set_designer(party.code, false))
    party.ann.send(Server.lobby.join(party.code))
    board = party.board(party.ann)
    expect board.players.map(it => it.name) == ["Hal", "Ann", "Bo", "Cy"]
    expect board.players.map(it => it.is_designer) == [true, false, true, true]
    expect board.words.is_empty() and party.board(party.hal).words.size == 16
  })
}

test "a stranger who has the code sees only the invitation, even if they're an admin" {
  play(() => {
    code = gathered().code
    for stranger in [joined("Mal"), signed_in("admin")] {
      expect stranger.send(Server.lobby.invitation(code))
        == Invitation { title: "Friday", host: "Hal", has_begun: false, is_over: false }
      expect stranger.send(Server.games.board(code)) is none
      expect stranger.send(Server.games.mine()).is_empty()
      expect stranger.send(Server.lobby.set_designer(code, true)) fails e and e.kind is :not_found
    }

    expect anonymous().send(Server.lobby.invitation(code)) fails e and e.kind is :signed_out
  })
}

test "a player can leave, and only the host can remove another" {
  play(() => {
    party = gathered()
    (code, bo_id, hal_id) = (party.code, party.id_of(party.bo), party.id_of(party.hal))
    expect party.ann.send(Server.lobby.remove(code, bo_id)) fails e and e.kind is :forbidden
    expect party.hal.send(Server.lobby.remove(code, hal_id)) fails e and e.kind is :forbidden
    party.ann.send(Server.lobby.remove(code, party.id_of(party.ann)))
    party.hal.send(Server.lobby.remove(code, bo_id))
    expect party.board(party.hal).players.map(it => it.name) == ["Hal", "Cy"]
    expect party.bo.send(Server.games.board(code)) is none
  })
}
