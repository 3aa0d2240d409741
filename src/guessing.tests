import tasks
import test_tabs { css, in_row }
import server/scenarios { kill, start, wait }
import ./account { joined }
import ./main { play }
import ./party { corner, dealt, drawn, drawn_fresh, four_words, gathered, guest, picture_shown }
import ./rounds

with scenarios

test "a player sees every icon, but only their own word" {
  play(() => {
    party = drawn()
    for player in party.everyone() {
      seen = party.board(player).cards
      expect seen.size == 4 and seen.count(it => it.is_mine) == 1
      expect seen.all(it => (it.answer is not none) == it.is_mine and it.may_guess != it.is_mine)
    }
  })
}

test "nobody guesses at their own icon, with a made-up label, or from outside the game" {
  play(() => {
    party = drawn()
    (code, anns) = (party.code, party.card_by(party.ann))
    guessing = Server.guessing.guess(code, 1, anns.number, anns.labels[0])
    expect party.ann.send(guessing) fails e and e.message == "You can't judge your own icon."
    expect joined("Mal").send(guessing) fails e and e.kind is :not_found
    expect party.bo.send(Server.guessing.guess(code, 1, anns.number, "dodo")) fails e
      and e.message == "That isn't one of this icon's labels."
    guest("Di", code).send(guessing)
    expect party.card_by(party.ann).guess_count == 1
  })
}

test "there's no guessing during the drawing, or at a grid that was left blank" {
  play(() => {
    party = dealt(four_words)
    party.hand_in([party.ann])
    di = guest("Di", party.code)
    expect party.board(di).cards.is_empty()
    expect di.send(Server.guessing.guess(party.code, 1, 1, "owl")) fails e
      and e.message == "The guessing isn't open."

    party.hal.send(Server.rounds.open_guessing(party.code, 1))
    [anns] = party.board(di).cards else panic("only Ann drew")
    expect di.send(Server.guessing.guess(party.code, 1, anns.number % 4 + 1, "owl")) fails e
      and e.message == "That icon is no longer in play."
  })
}

test "each player has one guess, even if they all send several at once" {
  play(() => {
    party = drawn()
    (anns, guessers) = (party.card_by(party.ann), [party.hal, party.bo, party.cy])
    replies = tasks.map_index(12, at => {
      guessers[at % 3].post_call(
        Server.guessing.guess(party.code, 1, anns.number, anns.labels[at % 4])
      )
    })

    expect replies.all(reply => reply.status() == 200)
    kill()
    start([])
    expect party.card_by(party.ann).guess_count == 3
  })
}

test "of three who peek at once, only the one that the icon can spare is shown the word" {
  play(() => {
    party = drawn()
    (number, judges) = (party.card_by(party.ann).number, [party.hal, party.bo, party.cy])
    replies =
      tasks.map_index(3, at => judges[at].post_call(Server.guessing.peek(party.code, number)))
    expect replies.count(reply => reply.contains("can't spare any more judges")) == 2
    expect judges.count(judge => party.board(judge).cards[number - 1].answer is not none) == 1
  })
}

test "neither an icon's artist nor someone who has peeked at it can peek" {
  play(() => {
    party = drawn()
    peeking = Server.guessing.peek(party.code, party.card_by(party.ann).number)
    party.bo.send(peeking)
    for player in [party.bo, party.ann] {
      expect player.send(peeking) fails e and e.message == "You already know this icon's word."
    }
  })
}

test "there's no peeking if one icon's word could be a label on another" {
  play(() => {
    party = drawn(four_words)
    expect not party.board(party.bo).cards.any(it => it.may_peek)
    expect party.bo.send(Server.guessing.peek(party.code, party.card_by(party.ann).number)) fails e
      and e.message == "These icons share labels, so one word could give away another."
  })
}

test "with fresh eyes, a past judge may peek if they guessed, and nobody else may" {
  play(() => {
    (party, guessers) = drawn_fresh(8)
    [keen, idle] = party.judges(guessers) else panic("a third of eight is two")
    party.judge(party.hal, right: [keen])
    party.end_round()
    stand_ins = party.judges(guessers).filter(it => party.id_of(it) != party.id_of(idle))
    party.judge(party.hal, right: stand_ins)
    party.end_round()
    party.open_guessing()
    for guesser in guessers {
      peeking = Server.guessing.peek(party.code, 1)
      if party.ids_of(stand_ins + [keen]).has(party.id_of(guesser)) {
        guesser.send(peeking)
        expect party.board(guesser).cards[0].answer == party.labels_of(party.hal).0
      } else {
        expect guesser.send(peeking) fails e and e.message == no_guess_yet
      }
    }
  })
}

const no_guess_yet = "You can peek only at an icon that you've guessed at."

test "with fresh eyes, shared labels still rule out peeking" {
  play(() => {
    party = gathered(four_words, has_fresh_eyes: true, guest_count: 6)
    party.choose_designers([party.hal, party.ann])
    party.deal()
    party.hand_in([party.hal])
    party.open_guessing()
    (judge, number) = (copy party.judges(party.guests())[0], party.card_by(party.hal).number)
    party.judge(party.hal, right: [judge])
    expect judge.send(Server.guessing.peek(party.code, number)) fails e
      and e.message == "These icons share labels, so one word could give away another."
  })
}

// ## Through the page

test "with fresh eyes, a judge guesses and then peeks, and their guess counts" with test_tabs {
  play(() => {
    (party, guessers) = drawn_fresh(6)
    [ann, bo] = party.judges(guessers) else panic("a third of six is two")
    (tab, (word, decoy)) = (party.open(ann), party.labels_of(party.hal))
    expect ann.send(Server.guessing.peek(party.code, 1)) fails e and e.message == no_guess_yet
    expect not tab.is_visible("Peek")

    tab.click(word)
    tab.click("Peek")
    expect tab.is_visible("Your guess still counts, and you won't be able to change it.")
    tab.click("Show me")
    expect tab.texts(css(".answer")) == ["It means {word}"]
    expect party.judge(party.hal, wrong: [ann]) fails e and e.kind is :forbidden

    party.judge(party.hal, wrong: [bo])
    party.end_round()
    for player in guessers + [party.hal] {
      results = party.open(player)
      expect results.texts(css(".mistakes tbody tr"))
        == ["{word} by Hal Out at 12 × 12 1 of 2 right 1 said {decoy}"]
      expect picture_shown(results, "{word} at 12") == corner()
    }
  })
}

test "a guesser picks a label, and changes their mind" with test_tabs {
  play(() => {
    party = drawn()
    (tab, anns) = (party.open(party.bo), party.card_by(party.ann))
    name: Text = "Icon {anns.number}"
    expect picture_shown(tab, "{name}, enlarged") == corner()
    expect tab.texts(in_row(name, css(".labels button"))).join(",") == anns.labels.join(",")
    expect tab.count(css(".labels")) == 3

    tab.click(anns.labels[0])
    tab.click(anns.labels[2])
    tab.reload()
    expect tab.texts(css("[aria-pressed=true]")).join(",") == anns.labels[2]
    expect tab.texts(in_row(name, css(".count"))) == ["1 guess, needs 2"]
    expect tab.texts(css(".roster .badge")) == ["0 of 3", "0 of 3", "1 of 3", "0 of 3"]
  })
}

test "a peek shows the word, and a guess from another device is then refused" with test_tabs {
  play(() => {
    party = drawn()
    (laptop, phone) = (party.open(party.bo), party.open_phone(party.bo))
    anns = party.card_by(party.ann)
    name: Text = "Icon {anns.number}"
    word = anns.answer else panic("she knows it")

    phone.set_network(:late_request(3s))
    phone.click(word)
    laptop.click(in_row(name, "Peek"))
    laptop.click("Show me")
    expect laptop.texts(in_row(name, css(".answer"))) == ["It means {word}"]
    expect laptop.texts(css(".roster .badge")) == ["0 of 3", "0 of 3", "0 of 2", "0 of 3"]

    refusal = "You've seen this icon's word, so you can't judge it."
    wait(5s)
    expect phone.has_text(css("body"), refusal)
    expect party.card_by(party.ann).guess_count == 0
  })
}
