import calls { Edit }
import tasks
import test_tabs { css, in_row }
import server/scenarios { anonymous, becomes_true, kill, start }
import ./account { joined, signed_in }
import ./dealing
import ./games
import ./hosting { Setup }
import ./main { play }
import ./party { corner, dealt, drawn, four_words, gathered, guest, host_game }
import ./rounds
import ./drawing

with scenarios

test "players are listed once each, and only the host sees the words" {
  play(() => {
    party = gathered()
    party.ann.send(Server.lobby.set_designer(party.code, false))
    party.ann.send(Server.lobby.join(party.code))
    board = party.board(party.ann)
    expect board.players.map(it => it.name) == ["Hal", "Ann", "Bo", "Cy"]
    expect board.players.map(it => it.is_designer) == [true, false, true, true]
    expect board.setup is none and party.board(party.hal).setup is not none
  })
}

test "a stranger who has the code sees only the invitation, even if they're an admin" {
  play(() => {
    code = gathered().code
    for stranger in [joined("Mal"), signed_in("admin")] {
      expect stranger.send(Server.lobby.invitation(code)) == Invitation {
        title: "Friday",
        host: "Hal",
        has_begun: false,
        is_over: false,
        is_closed: false,
      }

      expect stranger.send(Server.games.board(code)) is none
      expect stranger.send(Server.games.mine()).is_empty()
      expect stranger.send(Server.lobby.set_designer(code, true)) fails e and e.kind is :not_found
    }

    expect anonymous().send(Server.lobby.invitation(code)) fails e and e.kind is :signed_out
  })
}

test "a player can leave, and only the host can remove another" {
  play(() => {
    party = gathered()
    (code, bo_id, hal_id) = (party.code, party.id_of(party.bo), party.id_of(party.hal))
    expect party.ann.send(Server.lobby.remove(code, bo_id)) fails e and e.kind is :forbidden
    expect party.hal.send(Server.lobby.remove(code, hal_id)) fails e and e.kind is :forbidden
    party.ann.send(Server.lobby.remove(code, party.id_of(party.ann)))
    party.hal.send(Server.lobby.remove(code, bo_id))
    expect party.board(party.hal).players.map(it => it.name) == ["Hal", "Cy"]
    expect party.bo.send(Server.games.board(code)) is none
  })
}

const closed = "The host has closed that game to newcomers."

test "a closed game keeps out a removed player and a stranger, until its host reopens it" {
  play(() => {
    (hal, ann, di, ed) = (joined("Hal"), joined("Ann"), joined("Di"), joined("Ed"))
    setup = Setup { title: "Friday", words: four_words, first_side: 12, guesses_needed: 1 }
    code = host_game(hal, setup, [ann, di])
    board = hal.send(Server.games.board(code)) else panic("he hosts it")
    hal.send(Server.lobby.remove(code, board.players[2].id))
    hal.send(Server.lobby.set_closed(code, true))
    kill()
    start([])

    for newcomer in [di, ed] {
      expect newcomer.send(Server.lobby.join(code)) fails e and e.message == closed
      expect newcomer.send(Server.lobby.invitation(code)).is_closed
      expect newcomer.send(Server.games.board(code)) is none
      expect newcomer.send(Server.lobby.set_closed(code, false)) fails e and e.kind is :not_found
    }

    expect ann.send(Server.games.board(code))?.is_closed == true
    expect ann.send(Server.lobby.set_closed(code, false)) fails e and e.kind is :forbidden

    hal.send(Server.dealing.deal(code))
    expect ed.send(Server.lobby.join(code)) fails e and e.message == closed
    hal.send(Server.lobby.set_closed(code, false))
    ed.send(Server.lobby.join(code))
    expect ed.send(Server.games.board(code))?.players.map(it => (copy it.name, it.is_designer))
      == [("Hal", true), ("Ann", true), ("Ed", false)]
  })
}

test "those who are in a closed game play on, and nothing that they do reopens it" {
  play(() => {
    party = gathered()
    (code, hal, ann) = (party.code, party.hal, party.ann)
    hal.send(Server.lobby.set_closed(code, true))
    ann.send(Server.lobby.join(code))
    party.bo.send(Server.lobby.set_designer(code, false))
    setup = party.board(hal).setup else panic("the host has it")
    _ = hal.send(Server.hosting.change(code, Edit.of(setup, Setup { ..setup, title: "Monday" })))
    hal.send(Server.dealing.deal(code))
    ann.send(Server.drawing.save(code, 1, corner(), true))
    party.open_guessing()
    party.judge(ann, right: [party.bo, party.cy])
    party.end_round()
    expect party.board(ann).easel?.picture == corner(10)
    expect joined("Di").send(Server.lobby.join(code)) fails e and e.message == closed
  })
}

test "a game that's over can't be closed or reopened, and its rematch starts open" {
  play(() => {
    party = drawn()
    (code, hal, was_closed) = (party.code, party.hal, each(false, true))
    hal.send(Server.lobby.set_closed(code, was_closed))
    hal.send(Server.rounds.finish(code, 1))
    expect hal.send(Server.lobby.set_closed(code, not was_closed)) fails e
      and e.message == "That game is over."

    next = hal.send(Server.hosting.create(Setup { title: "Rematch", words: "a, b, c, d" }, code))
    expect guest("Di", next).send(Server.games.board(next))?.is_closed == false
  })
}

test "of those who come as the game closes, each is either in or told that it's closed" {
  play(() => {
    party = gathered()
    newcomers = List.filled_by(4, at => joined("late-{at}"))
    outcomes = tasks.map_index(4, at => {
      if at == 2 { party.hal.send(Server.lobby.set_closed(party.code, true)) }
      newcomers[at].post_call(Server.lobby.join(party.code))
    })

    expect outcomes[2].contains(closed)
    for at, newcomer in newcomers {
      is_in = newcomer.send(Server.games.board(party.code)) is not none
      expect if is_in { outcomes[at].status() == 200 } else { outcomes[at].contains(closed) }
    }
  })
}

// ## Through the page

test "people join by the code or by the link, and the host sees them arrive" with test_tabs {
  play(() => {
    party = gathered()
    host = party.open(party.hal)
    expect host.texts(css(".code")) == [party.code]
    expect host.texts(css("dd")) == ["12 → 10 → 8", "2"]
    host.click("Copy the link")
    expect host.copied() is some(link) and link.ends_with("/games/{party.code}")

    di = joined("Di").open_tab("/")
    di.type("Game code", "nope")
    di.click("Join the game")
    expect di.is_visible("There's no game with that code.")
    di.type("Game code", " {party.code.lower_ascii()} ")
    di.click("Join the game")
    di.click("Deal me a word to draw")
    expect not di.is_visible("Remove Ann")

    ed = party.open(joined("Ed"))
    expect not ed.has_text(css("main"), "Ann")
    ed.click("Join the game")

    expect becomes_true(5s, () => host.is_visible("6 players"))
    host.click("Remove Bo")
    expect host.texts(css(".roster .name")) == ["Hal", "Ann", "Cy", "Di", "Ed"]
    expect host.texts(css(".roster small"))
      == ["Designer, host (you)", "Designer", "Designer", "Guesser", "Designer"]
  })
}

test "a player who leaves the lobby is invited again" with test_tabs {
  play(() => {
    party = gathered()
    tab = party.open(party.ann)
    tab.click("Leave the game")
    expect tab.is_visible("Hal invites you to") and tab.is_visible("Join the game")
    expect party.board(party.hal).players.map(it => it.name) == ["Hal", "Bo", "Cy"]
  })
}

test "someone who joins during the drawing is a guesser, and waits for the artists" with test_tabs {
  play(() => {
    tab = dealt().open(joined("Di"))
    expect tab.is_visible("The words have been dealt, but you can still guess.")
    tab.click("Join the game")
    expect tab.texts(in_row("Di", css("small"))) == ["Guesser (you)"]
    expect not tab.is_visible("Your secret word")
    expect tab.is_visible("The artists are at work. You'll guess when they're done.")
  })
}

const closed_notice = "The host has closed this game to newcomers."

test "closing the lobby stops the page inviting others, and tells whoever has the code"
    with test_tabs {
  play(() => {
    party = gathered()
    (hal, ann, bo) = (party.open(party.hal), party.open(party.ann), party.open(party.bo))
    expect hal.is_visible("Deal when everyone is here. Latecomers can still guess.")
    expect not ann.is_visible("Close to newcomers")
    hal.click("Close to newcomers")
    hal.click("Remove Bo")
    for tab in [hal, ann, bo] {
      expect becomes_true(5s, () => tab.is_visible(closed_notice))
      expect not tab.has_text(css("main"), party.code) and not tab.is_visible("Copy the link")
    }

    expect hal.is_visible("Deal when everyone is here.")
    expect not ann.is_visible("Reopen to newcomers")
    expect becomes_true(5s, () => bo.is_visible("Hosted by Hal"))
    expect not bo.is_visible("Join the game")

    ed = joined("Ed").open_tab("/")
    ed.type("Game code", party.code)
    ed.click("Join the game")
    expect ed.is_visible(closed)

    hal.click("Reopen to newcomers")
    expect hal.texts(css(".code")) == [party.code]
    expect becomes_true(5s, () => bo.is_visible("Hal invites you to"))
    bo.click("Join the game")
    expect bo.is_visible("4 players")
  })
}

test "the host can close a game that's in play, until it's over" with test_tabs {
  play(() => {
    party = drawn()
    (hal, ed) = (party.open(party.hal), joined("Ed"))
    expect hal.is_visible("More guessers can join with the code {party.code}.")
    hal.click("Close to newcomers")
    expect hal.is_visible(closed_notice) and not hal.has_text(css("main"), party.code)
    expect party.open(ed).texts(css(".sign-in p")) == ["Hosted by Hal", closed_notice]

    party.hal.send(Server.rounds.finish(party.code, 1))
    expect becomes_true(5s, () => hal.is_visible("Results"))
    expect not hal.is_visible("Reopen to newcomers")
    expect party.open(ed).texts(css(".sign-in p")) == ["Hosted by Hal", "This game is over."]
  })
}
