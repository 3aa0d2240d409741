import calls { Edit }
import test_tabs { BrowserTab, css }
import server/scenarios { becomes_true }
import ./account { joined }
import ./hosting { Setup }
import ./main { play }
import ./party { four_words, gathered, guest, host_game }
import ./games

with scenarios

// Deals with no server, for tests that call the exports directly.
pub fn deal_directly(user: User, edit db: State, edit tx: Tx, code: Str, secret: [u8]) {
  Deal { code, secret }.save(user, edit db, edit tx)
}

test "each designer gets a different word, and a guesser or a latecomer gets none" {
  play(() => {
    party = gathered(four_words)
    party.hal.send(Server.lobby.set_designer(party.code, false))
    party.hal.send(Server.dealing.deal(party.code))
    easels = party.everyone().filter_map(player => party.board(player).easel)
    expect easels.size == 3 and Set.of(easels.map(easel => easel.word)).size == 3
    expect easels.all(easel => easel.picture == Picture.blank(12))
    expect party.board(party.hal).easel is none

    late = party.board(guest("Di", party.code))
    expect late.easel is none and not late.players[4].is_designer
  })
}

// The deal's claims would all hold if its secret were fixed, or if icons went in order of joining.
test "the same words and players are dealt differently each time" {
  play(() => {
    first = gathered()
    var anns_words = Set<Text>(), anns_numbers = Set<Int>()
    for _ in 0..8 {
      party = first.next_game()
      party.deal()
      party.hand_in([party.ann])
      party.open_guessing()
      anns_words.add(party.labels_of(party.ann).0)
      anns_numbers.add(party.card_by(party.ann).number)
    }

    expect anns_words.size > 1 and anns_numbers.size > 1
  })
}

test "only the host deals, and only once" {
  play(() => {
    party = gathered()
    (code, hal, ann) = (party.code, party.hal, party.ann)
    expect ann.send(Server.dealing.deal(code)) fails e and e.kind is :forbidden
    hal.send(Server.dealing.deal(code))

    too_late = "The words have already been dealt."
    setup = party.board(hal).setup else panic("the host has it")
    expect hal.send(Server.dealing.deal(code)) fails e and e.message == too_late
    expect ann.send(Server.lobby.set_designer(code, false)) fails e and e.message == too_late
    expect hal.send(Server.lobby.remove(code, party.id_of(ann))) fails e and e.message == too_late
    expect hal.send(Server.hosting.change(code, Edit.of(setup, setup))) fails e
      and e.message == too_late
  })
}

test "dealing waits for enough words, a designer and enough guessers" {
  play(() => {
    party = gathered(four_words)
    (code, hal, di) = (party.code, party.hal, guest("Di", party.code))
    expect hal.send(Server.dealing.deal(code)) fails e
      and e.message == "There are 5 designers and only 4 words. Add some more."

    for player in party.everyone() + [di] { player.send(Server.lobby.set_designer(code, false)) }
    expect hal.send(Server.dealing.deal(code)) fails e
      and e.message == "At least one player has to draw."

    for player in party.everyone()[1..] { hal.send(Server.lobby.remove(code, party.id_of(player))) }
    expect hal.send(Server.dealing.deal(code)) fails e
      and e.message == "You need 1 more player, so that an icon can get 2 guesses."
  })
}

test "only the host is told how short the list is, even if something else stops the deal" {
  play(() => {
    party = gathered()
    expect party.board(party.hal).words_to_add is none
    _ = guest("Di", party.code)
    expect party.board(party.hal).words_to_add == 4 and party.board(party.ann).words_to_add is none

    setup = party.board(party.hal).setup else panic("the host has it")
    shortest = Edit.of(setup, Setup { ..setup, words: "kite, owl, key, sun" })
    _ = party.hal.send(Server.hosting.change(party.code, shortest))
    expect party.board(party.hal).obstacle is not none
    expect party.board(party.hal).words_to_add == 16
  })
}

// ## Through the page

fn warning(more_words: Str) -> Text {
  "Icons will share labels: an artist can rule out their own word, nobody can peek, and words "
    + "stay secret until the end. {more_words} would avoid this."
}

fn change_words(tab: BrowserTab, words: Str) {
  tab.click("Change the setup")
  tab.type(css("textarea"), words)
  tab.click("Save")
}

test "the host is warned of shared labels for as long as the list is short, and can still deal"
    with test_tabs {
  play(() => {
    (hal, ann, bo) = (joined("Hal"), joined("Ann"), joined("Bo"))
    ten_words = "a, b, c, d, e, f, g, h, i, j"
    setup = Setup { title: "Friday", words: ten_words, first_side: 12, guesses_needed: 1 }
    code = host_game(hal, setup, [ann, bo])
    (tab, beside_deal) = (hal.open_tab("/games/{code}"), css("aside .card .warning"))
    expect tab.texts(beside_deal) == [warning("2 more words")]
    expect not ann.open_tab("/games/{code}").has_text(css("main"), "share labels")

    bo.send(Server.lobby.set_designer(code, false))
    expect becomes_true(5s, () => tab.count(beside_deal) == 0)
    bo.send(Server.lobby.set_designer(code, true))
    expect becomes_true(5s, () => tab.texts(beside_deal) == [warning("2 more words")])

    change_words(tab, "{ten_words}, k, l")
    expect tab.count(beside_deal) == 0
    change_words(tab, "{ten_words}, k")
    expect tab.texts(beside_deal) == [warning("1 more word")]
    change_words(tab, ten_words)

    tab.click("Deal the words")
    expect tab.is_visible("Your secret word")
    expect hal.send(Server.games.board(code)) is some(board) and board.words_to_add is none
  })
}

test "fresh eyes needs a panel for each size, and everyone is told whether it's on" with test_tabs {
  play(() => {
    party = gathered(has_fresh_eyes: true, guest_count: 5)
    party.choose_designers([party.hal])
    (hal, ann, note) = (party.open(party.hal), party.open(party.ann), css(".fresh-eyes"))
    refusal =
      "You need 1 more player, so that an icon can get 2 guesses from fresh eyes at every size."
    expect party.hal.send(Server.dealing.deal(party.code)) fails e and e.message == refusal
    expect hal.has_text(css("aside"), refusal) and hal.is_disabled("Deal the words")
    expect ann.has_text(note, "Fresh eyes is on.")

    hal.click("Change the setup")
    expect hal.has_text(css("dialog"), "You'll need this many players for each size, and one more.")
    hal.click(css("dialog [role=switch]"))
    hal.click("Save")
    hal.click("Deal the words")
    expect becomes_true(5s, () => ann.is_visible("Round 1: draw"))
    expect ann.has_text(note, "Fresh eyes is off.")
  })
}
