import test_tabs { css }
import server/saved_state
import server/scenarios { anonymous, becomes_true }
import ./account { joined }
import ./games
import ./main { play }
import ./party { drawn, four_words, gathered }
import ./rounds

test "a game needs a host who is signed in, and 4 to 200 short words" with scenarios {
  play(() => {
    hal = joined("Hal")
    setup = Setup { title: "Friday", words: "kite, owl, key, sun" }
    expect hal.send(Server.hosting.create(setup)).size == 6
    expect anonymous().send(Server.hosting.create(setup)) fails e and e.kind is :signed_out

    too_many = List.filled_by(201, i => "word {i}").join(",")
    for words in [Text("kite, owl, key, OWL"), too_many] {
      expect hal.send(Server.hosting.create(Setup { ..setup, words })) fails e
        and e.message == "Enter 4 to 200 different words."
    }

    too_long = Setup { ..setup, words: "kite, owl, key, {"o".repeat(31)}" }
    expect hal.send(Server.hosting.create(too_long)) fails e
      and e.message == "Keep each word to 30 characters."
  })
}

test "a game starts at 12, 16 or 20 squares, whether it's new or changed" with scenarios {
  play(() => {
    party = gathered()
    setup = party.board(party.hal).setup else panic("the host has it")
    (small, refusal) =
      (Setup { ..setup, first_side: each(8, 10) }, "Start at 12, 16 or 20 squares.")
    expect party.hal.send(Server.hosting.create(small)) fails e and e.message == refusal
    expect party.hal.send(Server.hosting.change(party.code, Edit.of(setup, small))) fails e
      and e.message == refusal
  })
}

test "a setup that needs more than 40 players is refused, whether it's new or changed"
    with scenarios {
  play(() => {
    party = gathered()
    (hal, setup) = (party.hal, party.board(party.hal).setup else panic("the host has it"))
    expect not setup.has_fresh_eyes
    too_large = Setup { ..setup, first_side: 20, guesses_needed: 8, has_fresh_eyes: true }
    refusal = "With fresh eyes, that needs 41 players, and a game has room for 40."
    expect hal.send(Server.hosting.create(too_large)) fails e and e.message == refusal
    expect hal.send(Server.hosting.change(party.code, Edit.of(setup, too_large))) fails e
      and e.message == refusal

    largest = Setup { ..too_large, first_side: 12, guesses_needed: 13 }
    expect hal.send(Server.hosting.create(largest)) succeeds
    expect hal.send(Server.hosting.change(party.code, Edit.of(setup, largest))) == largest
    expect hal.send(Server.hosting.create(Setup { ..too_large, has_fresh_eyes: false })) succeeds
  })
}

test "a host turns fresh eyes on, and is told if that needs too many players"
    with scenarios, test_tabs {
  play(() => {
    (tab, switch) = (joined("Hal").open_tab("/new"), css("[role=switch]"))
    tab.type("Name of the game", "Friday")
    tab.click("+ Animals")
    expect not tab.is_checked(switch)
    tab.click(switch)
    tab.type(css("[type=number]"), "10")
    tab.click("Create the game")
    expect tab.is_visible("With fresh eyes, that needs 41 players, and a game has room for 40.")
    tab.type(css("[type=number]"), "9")
    tab.click("Create the game")
    expect tab.has_text(css("aside"), "You need 36 more players")
    expect tab.has_text(css("aside"), "Fresh eyes is on.")
  })
}

test "a host who has 500 games can make room by deleting one" {
  var db = State {}, tx = saved_state.fake_tx("hal", Moment.epoch())
  (hal, setup) = (backend.fake_user("hal"), Setup { title: "Friday", words: "a, b, c, d" })
  for at in 0..500 {
    _ = NewGame { code: "{at}", setup, follows: none }.save(hal, edit db, edit tx)
  }

  another = NewGame { code: "G", setup, follows: none }
  expect another.save(hal, edit db, edit tx) fails _
  delete(hal, edit db, "7", Seen.of(Phase.lobby))
  expect another.save(hal, edit db, edit tx) == "G"
}

test "a host fills in the form, and finds the game on their first screen"
    with scenarios, test_tabs {
  play(() => {
    hal = joined("Hal")
    tab = hal.open_tab("/")
    tab.click("Host a game")
    tab.type("Name of the game", "Friday")
    tab.type(css("textarea"), "dodo, Cat")
    tab.click("Create the game")
    expect tab.is_visible("Enter 4 to 200 different words.")

    // The pack has 24 words, and one of them is "cat".
    tab.click("+ Animals")
    expect tab.is_visible("25 words")
    tab.type(css("select"), "Quick: 12 → 10 → 8")
    tab.type(css("[type=number]"), "3")
    tab.click("Create the game")

    code = copy hal.send(Server.games.mine())[0].code
    expect tab.address() == "/games/{code}"
    expect hal.send(Server.games.board(code)) is some(board)
      and (board.first_side, board.guesses_needed) == (12, 3)
    expect tab.is_visible("Your 25 words")
    tab.visit("/")
    expect tab.texts(css(".list a")) == ["Friday"]
    expect tab.has_text(css(".list small"), "Hosted by Hal · 1 player")
  })
}

test "only the host can change the setup" with scenarios, test_tabs {
  play(() => {
    party = gathered(four_words)
    tab = party.open(party.hal)
    tab.click("Change the setup")
    tab.type(css("textarea"), "kite, owl\nkey, sun, pear")
    tab.type(css("[type=number]"), "3")
    tab.click("Save")
    expect tab.texts(css(".words .badge")) == ["kite", "owl", "key", "sun", "pear"]
    expect party.board(party.ann).guesses_needed == 3

    setup = party.board(party.hal).setup else panic("the host has it")
    change = Edit.of(setup, Setup { ..setup, guesses_needed: 1 })
    expect party.ann.send(Server.hosting.change(party.code, change)) fails e
      and e.kind is :forbidden
  })
}

test "the host deletes one game, and their other is untouched" with scenarios, test_tabs {
  play(() => {
    party = drawn()
    party.judge(party.ann, right: [party.bo])
    _ = party.hal.send(Server.hosting.create(Setup { title: "Monday", words: "a, b, c, d" }))
    expect party.ann.send(Server.hosting.delete(party.code, Seen.of(Phase.guessing))) fails e
      and e.kind is :forbidden
    expect party.hal.send(Server.hosting.delete(party.code, Seen.of(Phase.lobby))) fails e
      and e.message == "The game has moved on since you last saw it."

    tab = party.open(party.hal)
    tab.click("More")
    tab.click("Delete the game")
    tab.click("Delete")
    expect tab.address() == "/" and tab.texts(css(".list a")) == ["Monday"]
    expect party.open(party.ann).is_visible("There's no game with that code.")
  })
}

test "when the host plays again, the last game's players are invited" with scenarios, test_tabs {
  play(() => {
    party = drawn()
    following = Server.hosting.create(Setup { title: "Too soon", words: "a, b, c, d" }, party.code)
    expect party.hal.send(following) fails e and e.message == "Finish the last game first."
    party.hal.send(Server.rounds.finish(party.code, 1))
    expect party.ann.send(following) fails e and e.kind is :forbidden

    (hal, ann) = (party.open(party.hal), party.open(party.ann))
    hal.click("Play again")
    hal.type("Name of the game", "Rematch")
    hal.click("+ Outdoors")
    hal.click("Create the game")
    expect becomes_true(5s, () => ann.is_visible("Go to the next game"))
    ann.click("Go to the next game")
    ann.click("Join the game")
    ann.visit("/")
    expect ann.texts(css(".list a")) == ["Rematch", "Friday"]
    expect ann.texts(css(".list .badge")) == ["Gathering", "Finished"]
  })
}

test "a host who deletes the next game can play again" with scenarios, test_tabs {
  play(() => {
    party = drawn()
    party.hal.send(Server.rounds.finish(party.code, 1))
    setup = Setup { title: "A mistake", words: "a, b, c, d" }
    next = party.hal.send(Server.hosting.create(setup, party.code))
    party.hal.send(Server.hosting.delete(next, Seen.of(Phase.lobby)))
    expect not party.open(party.ann).is_visible("Go to the next game")
    expect party.open(party.hal).is_visible("Play again")
  })
}

test "a pack that makes the list too long is added, and the form says so"
    with scenarios, test_tabs {
  play(() => {
    tab = joined("Hal").open_tab("/new")
    tab.type("Name of the game", "Friday")
    tab.paste(css("textarea"), "owl, ".repeat(6000))
    tab.click("+ Animals")
    expect tab.is_visible("24 words")
    tab.click("Create the game")
    expect tab.is_visible("That list is too long.")
  })
}
