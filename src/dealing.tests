import calls { Edit }
import server/scenarios
import ./drawing
import ./hosting
import ./main { play }
import ./party { corner, gathered, guest, Party }

with scenarios

// Deals with no server, for tests that call the exports directly.
pub fn deal_directly(user: User, edit db: State, edit tx: Tx, code: Str, secret: [u8]) {
  Deal { code, secret }.save(user, edit db, edit tx)
}

test "each designer gets a different word, and a guesser or a latecomer gets none" {
  play(() => {
    party = gathered("kite, owl, key, sun")
    party.hal.send(Server.lobby.set_designer(party.code, false))
    party.hal.send(Server.dealing.deal(party.code))
    easels = party.everyone().filter_map(player => party.board(player).easel)
    expect easels.size == 3 and Set.of(easels.map(easel => easel.word)).size == 3
    expect easels.all(easel => easel.picture == Picture.blank(12))
    expect party.board(party.hal).easel is none

    late = party.board(guest("Di", party.code))
    expect late.easel is none and not late.players[4].is_designer
  })
}

// The deal's claims would all hold if its secret were fixed, or if icons went in order of joining.
test "the same words and players are dealt differently each time" {
  play(() => {
    first = gathered()
    var anns_words = Set<Text>(), anns_numbers = Set<Int>()
    for _ in 0..8 {
      setup = first.board(first.hal).setup else panic("the host has it")
      party = Party { ..first, code: first.hal.send(Server.hosting.create(setup)) }
      for player in party.everyone() { player.send(Server.lobby.join(party.code)) }
      party.hal.send(Server.dealing.deal(party.code))
      party.ann.send(Server.drawing.save(party.code, 1, corner(), true))
      party.open_guessing()
      anns_words.add(party.labels_of(party.ann).0)
      anns_numbers.add(party.card_by(party.ann).number)
    }

    expect anns_words.size > 1 and anns_numbers.size > 1
  })
}

test "only the host deals, and only once" {
  play(() => {
    party = gathered()
    (code, hal, ann) = (party.code, party.hal, party.ann)
    expect ann.send(Server.dealing.deal(code)) fails e and e.kind is :forbidden
    hal.send(Server.dealing.deal(code))

    too_late = "The words have already been dealt."
    setup = party.board(hal).setup else panic("the host has it")
    expect hal.send(Server.dealing.deal(code)) fails e and e.message == too_late
    expect ann.send(Server.lobby.set_designer(code, false)) fails e and e.message == too_late
    expect hal.send(Server.lobby.remove(code, party.id_of(ann))) fails e and e.message == too_late
    expect hal.send(Server.hosting.change(code, Edit.of(setup, setup))) fails e
      and e.message == too_late
  })
}

test "dealing waits for enough words, a designer and enough guessers" {
  play(() => {
    party = gathered("kite, owl, key, sun")
    (code, hal, di) = (party.code, party.hal, guest("Di", party.code))
    expect hal.send(Server.dealing.deal(code)) fails e
      and e.message == "There are 5 designers and only 4 words. Add some more."

    for player in party.everyone() + [di] { player.send(Server.lobby.set_designer(code, false)) }
    expect hal.send(Server.dealing.deal(code)) fails e
      and e.message == "At least one player has to draw."

    for player in party.everyone()[1..] { hal.send(Server.lobby.remove(code, party.id_of(player))) }
    expect hal.send(Server.dealing.deal(code)) fails e
      and e.message == "You need 1 more player, so that an icon can get 2 guesses."
  })
}
