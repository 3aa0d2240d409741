import test_tabs { css }
import server/scenarios { anonymous, becomes_true }
import ./account { joined, signed_in }
import ./games
import ./main { play }
import ./party { gathered }

with scenarios

test "players are listed once each, and only the host sees the words" {
  play(() => {
    party = gathered()
    party.ann.send(Server.lobby.set_designer(party.code, false))
    party.ann.send(Server.lobby.join(party.code))
    board = party.board(party.ann)
    expect board.players.map(it => it.name) == ["Hal", "Ann", "Bo", "Cy"]
    expect board.players.map(it => it.is_designer) == [true, false, true, true]
    expect board.setup is none and party.board(party.hal).setup is not none
  })
}

test "a stranger who has the code sees only the invitation, even if they're an admin" {
  play(() => {
    code = gathered().code
    for stranger in [joined("Mal"), signed_in("admin")] {
      expect stranger.send(Server.lobby.invitation(code))
        == Invitation { title: "Friday", host: "Hal", has_begun: false, is_over: false }
      expect stranger.send(Server.games.board(code)) is none
      expect stranger.send(Server.games.mine()).is_empty()
      expect stranger.send(Server.lobby.set_designer(code, true)) fails e and e.kind is :not_found
    }

    expect anonymous().send(Server.lobby.invitation(code)) fails e and e.kind is :signed_out
  })
}

test "a player can leave, and only the host can remove another" {
  play(() => {
    party = gathered()
    (code, bo_id, hal_id) = (party.code, party.id_of(party.bo), party.id_of(party.hal))
    expect party.ann.send(Server.lobby.remove(code, bo_id)) fails e and e.kind is :forbidden
    expect party.hal.send(Server.lobby.remove(code, hal_id)) fails e and e.kind is :forbidden
    party.ann.send(Server.lobby.remove(code, party.id_of(party.ann)))
    party.hal.send(Server.lobby.remove(code, bo_id))
    expect party.board(party.hal).players.map(it => it.name) == ["Hal", "Cy"]
    expect party.bo.send(Server.games.board(code)) is none
  })
}

// ## Through the page

test "people join by the code or by the link, and the host sees them arrive" with test_tabs {
  play(() => {
    party = gathered()
    host = party.open(party.hal)
    expect host.texts(css(".code")) == [party.code]
    expect host.texts(css("dd")) == ["12 → 10 → 8", "2"]
    host.click("Copy the link")
    expect host.copied() is some(link) and link.ends_with("/games/{party.code}")

    di = joined("Di").open_tab("/")
    di.type("Game code", "nope")
    di.click("Join the game")
    expect di.is_visible("There's no game with that code.")
    di.type("Game code", " {party.code.lower_ascii()} ")
    di.click("Join the game")
    di.click("Deal me a word to draw")
    expect not di.is_visible("Remove Ann")

    ed = party.open(joined("Ed"))
    expect not ed.has_text(css("main"), "Ann")
    ed.click("Join the game")

    expect becomes_true(5s, () => host.is_visible("6 players"))
    host.click("Remove Bo")
    expect host.texts(css(".roster .name")) == ["Hal", "Ann", "Cy", "Di", "Ed"]
    expect host.texts(css(".roster small"))
      == ["Designer, host (you)", "Designer", "Designer", "Guesser", "Designer"]
  })
}
