import tasks
import test_tabs { BrowserTab, css }
import server/scenarios { becomes_true, kill, start, TestClient, wait }
import ../share/words { split_words }
import ./account { joined }
import ./drawing
import ./main { play }
import ./party {
  corner, dealt, four_words, gathered, grid, Party, picture_shown, sixteen_words, tick,
}
import ./rounds
import ./guessing

with scenarios

const only_once = "You've already had another word."
const too_late = "The guessing has started, so it's too late for another word."
const none_left = "There's no other word left to give you, so you keep this one."

// Ann is the only designer.
fn dealt_to_ann(words: Str = sixteen_words) -> Party { deal_to_ann(gathered(words)) }

fn deal_to_ann(take party: Party) -> Party {
  party.choose_designers([party.ann])
  party.deal()
  party
}

fn ask_as(party: Party, player: TestClient) { player.send(Server.another_word.ask(party.code)) }

fn word_of(party: Party, artist: TestClient) -> Text {
  copy party.board(artist).easel?.word else panic("they aren't drawing")
}

test "a second request is refused, even after a restart, until the next game" {
  play(() => {
    party = dealt_to_ann()
    (hal, ann, first) = (party.hal, party.ann, word_of(party, party.ann))
    ask_as(party, ann)
    party.hand_in([ann])
    easel = party.board(ann).easel
    expect easel?.word != first and easel?.picture == corner()
    expect ask_as(party, ann) fails e and e.message == only_once
    kill()
    start([])
    expect ask_as(party, ann) fails e and e.message == only_once
    expect party.board(ann).easel == easel

    party.open_guessing()
    hal.send(Server.rounds.finish(party.code, 1))
    expect ask_as(deal_to_ann(party.next_game()), ann) succeeds
  })
}

// Every other test would pass if the request's secret were fixed.
test "the same word isn't always followed by the same other word" {
  play(() => {
    var party = dealt_to_ann(four_words), changes = Set<(Text, Text)>()
    for _ in 0..16 {
      first = word_of(party, party.ann)
      ask_as(party, party.ann)
      changes.add((first, word_of(party, party.ann)))
      party = deal_to_ann(party.next_game())
    }

    expect changes.size > 4
  })
}

test "a picture of the old word isn't saved over the new grid" {
  play(() => {
    party = dealt_to_ann()
    (code, ann, first) = (party.code, party.ann, word_of(party, party.ann))
    ask_as(party, ann)
    expect ann.send(Server.drawing.save(code, 1, corner(), true, first)) fails e
      and e.message == "You have another word now, so that change to your icon wasn't saved."
    expect party.board(ann).easel is some(easel) and easel.picture.is_blank() and not easel.is_ready
    ann.send(Server.drawing.save(code, 1, corner(), true, word_of(party, ann)))
    expect party.board(ann).easel?.picture == corner()
  })
}

test "an icon wins under its new word, which costs no points" {
  play(() => {
    party = dealt_to_ann()
    ask_as(party, party.ann)
    word = word_of(party, party.ann)
    party.hand_in([party.ann])
    for _ in [12, 10, 8] {
      party.open_guessing()
      expect party.labels_of(party.ann).0 == word
      party.judge(party.ann, right: [party.hal, party.bo])
      party.end_round()
    }

    board = party.board(party.bo)
    expect board.stories[0].status is :champion and board.stories[0].word == word
    expect board.scores.map(it => "{it.name} {it.points}").sorted()
      == ["Ann 9", "Bo 3", "Cy 0", "Hal 3"]
  })
}

test "it's refused to someone with no word, and to everyone once the guessing has started" {
  play(() => {
    party = dealt_to_ann()
    (ann, word) = (party.ann, word_of(party, party.ann))
    expect ask_as(party, joined("Mal")) fails e and e.kind is :not_found
    for guesser in [party.hal, party.bo] {
      expect ask_as(party, guesser) fails e
        and e.message == "You weren't dealt a word in this game."
    }

    party.hand_in([ann])
    party.open_guessing()
    expect ask_as(party, ann) fails e and e.message == too_late
    expect party.card_by(ann).answer == word and party.card_by(ann).picture == corner()

    party.judge(ann, right: [party.hal, party.bo])
    party.end_round()
    expect ask_as(party, ann) fails e and e.message == too_late
    expect word_of(party, ann) == word and party.board(ann).easel?.picture == corner(10)
  })
}

test "with as many designers as words, there's none to give, and nothing changes" {
  play(() => {
    party = dealt(four_words)
    party.hand_in([party.ann])
    before = party.board(party.ann)
    expect ask_as(party, party.ann) fails e and e.message == none_left
    expect party.board(party.ann) == before
  })
}

test "of four who ask at once, one gets the spare word, and nobody gets the word that's given up" {
  play(() => {
    party = dealt("{four_words}, bell")
    players = party.everyone()
    before = players.map(it => word_of(party, it))
    replies = tasks.map_index(4, at => players[at].post_call(Server.another_word.ask(party.code)))
    expect replies.count(reply => reply.status() == 200) == 1
    for at, player in players {
      word = word_of(party, player)
      expect if replies[at].status() == 200 { not before.has(word) } else { word == before[at] }
    }
  })
}

test "of three requests at once, as the host starts the guessing, at most one is granted" {
  play(() => {
    party = dealt()
    (code, first) = (party.code, word_of(party, party.ann))
    party.hand_in([party.ann, party.bo])
    hosts_turn = each(0..4)
    replies = tasks.map_index(4, at => {
      if at == hosts_turn {
        return party.hal.post_call(Server.rounds.open_guessing(code, 1))
      }

      party.ann.post_call(Server.another_word.ask(code))
    })

    // If her request came first, her grid was blank as the guessing opened.
    granted = replies.count(reply => reply.status() == 200) - 1
    story =
      copy party.board(party.ann).stories.first_where(it => it.is_mine) else panic("it's listed")
    expect replies[hosts_turn].status() == 200
    expect (granted, story.status)
      == if story.word == first { (0, :in_play) } else { (1, :undrawn) }
  })
}

test "another word is given whole and once, even if the server crashes or its disk fails" {
  play(() => {
    party = dealt("{four_words}, bell, crown")
    party.hand_in([party.ann])
    first = word_of(party, party.ann)
    same_call = party.ann.with_header("idempotency-key", "another-word")
    request = Server.another_word.ask(party.code)
    _ = simulate(() => same_call.post_call(request))
    same_call.send(request)
    expect party.board(party.ann).easel is some(easel)
      and easel.word != first
      and easel.picture.is_blank()
      and not easel.is_ready
    expect ask_as(party, party.ann) fails e and e.message == only_once
  })
}

// ## Through the page

fn word_shown(tab: BrowserTab) -> Text { tab.texts(css(".word")).join("") }

fn ask_and_confirm(tab: BrowserTab) {
  tab.click("Another word")
  tab.click("Get another word")
}

test "a designer is asked first, and then has a new word, a blank grid and no button"
    with test_tabs {
  play(() => {
    party = dealt_to_ann()
    (ann, hal) = (party.open(party.ann), party.open(party.hal))
    tick(ann, 0, 0)
    ann.click("I'm done")
    (first, drawn) = (word_shown(ann), grid(ann))
    ann.click("Another word")
    expect ann.has_text(css("dialog"), "Your drawing will be lost.")
    ann.click("Cancel")
    wait(2s)
    expect word_shown(ann) == first and grid(ann) == drawn and not drawn.is_blank()
    expect hal.is_visible("1 of 1 icon handed in.")

    ask_and_confirm(ann)
    wait(2s)
    expect word_shown(ann) != first and split_words(sixteen_words).has(word_shown(ann))
    expect grid(ann).is_blank() and ann.is_disabled("Undo") and ann.is_visible("I'm done")
    expect not ann.is_visible("Another word")
    expect hal.is_visible("0 of 1 icon handed in.")
  })
}

test "a screen that was opened earlier can't ask again, or save its old drawing" with test_tabs {
  play(() => {
    party = dealt_to_ann()
    (laptop, phone) = (party.open(party.ann), party.open_phone(party.ann))
    phone.set_network(:offline)
    tick(phone, 5, 5)
    wait(each(1s, 1m))

    ask_and_confirm(laptop)
    tick(laptop, 0, 0)
    wait(1s)
    (word, drawn) = (word_shown(laptop), grid(laptop))
    ask_and_confirm(phone)
    phone.set_network(:ok)
    wait(1m)
    expect word_of(party, party.ann) == word and party.board(party.ann).easel?.picture == drawn
    expect word_shown(phone) == word and grid(phone) == drawn
  })
}

test "a stroke that's still on its way doesn't land on the new grid" with test_tabs {
  play(() => {
    party = dealt_to_ann()
    (tab, first) = (party.open(party.ann), word_of(party, party.ann))
    tab.set_network(each(:ok, :late_request(3s), :lost_request(1), :lost_reply(1)))
    tick(tab, 0, 0)
    wait(each(0s, 400ms))
    ask_and_confirm(tab)
    wait(1m)
    expect word_shown(tab) != first and grid(tab).is_blank() and tab.is_visible("Saved")
    expect party.board(party.ann).easel?.picture == Picture.blank(12)
  })
}

test "a designer is told if there's no word to give, and keeps their drawing" with test_tabs {
  play(() => {
    party = dealt(four_words)
    (tab, word) = (party.open(party.ann), word_of(party, party.ann))
    tick(tab, 0, 0)
    ask_and_confirm(tab)
    expect tab.is_visible(none_left)
    expect word_shown(tab) == word and grid(tab).squares[0] and tab.is_visible("Another word")
  })
}

test "there's no button for a guesser, or once the guessing has started" with test_tabs {
  play(() => {
    party = dealt_to_ann()
    for guesser in [party.hal, party.bo] {
      expect not party.open(guesser).is_visible("Another word")
    }

    party.hand_in([party.ann])
    party.open_guessing()
    expect not party.open(party.ann).is_visible("Another word")
    party.judge(party.ann, right: [party.hal, party.bo])
    party.end_round()
    tab = party.open(party.ann)
    expect tab.is_visible("Your secret word") and not tab.is_visible("Another word")
  })
}

test "the old word is a wrong guess like any other" with test_tabs {
  play(() => {
    party = dealt_to_ann(four_words)
    first = word_of(party, party.ann)
    ask_as(party, party.ann)
    word = word_of(party, party.ann)
    party.hand_in([party.ann])
    party.open_guessing()
    expect party.board(party.bo).cards[0].labels == ["key", "kite", "owl", "sun"]
    for guesser in [party.hal, party.bo] {
      guesser.send(Server.guessing.guess(party.code, 1, 1, Word(first)))
    }

    party.end_round()
    tab = party.open(party.bo)
    expect tab.texts(css(".fate")) == ["Out at 12 × 12"]
    expect tab.texts(css(".subject strong")) == [word]
    expect tab.texts(css(".mistakes .tally")) == ["0 of 2 right 2 said {first}"]
  })
}

test "with fresh eyes, just the panel sees the new drawing, with the new word among its labels"
    with test_tabs {
  play(() => {
    party = deal_to_ann(gathered(has_fresh_eyes: true, guest_count: 6))
    guessers = [party.hal] + party.guests()[1..]
    ask_as(party, party.ann)
    word = word_of(party, party.ann)
    party.hand_in([party.ann])
    party.open_guessing()

    (panel, onlookers) = (party.judges(guessers), party.onlookers(guessers))
    expect panel.size == 2 and onlookers.size == 4
    for judge in panel {
      tab = party.open(judge)
      expect picture_shown(tab, "Icon 1, enlarged") == corner() and tab.is_visible(word)
    }

    for onlooker in onlookers {
      board = party.board(onlooker)
      expect board.cards.is_empty() and board.covered_cards.size == 1
    }
  })
}

test "on a phone, the button is in view beside a word of 30 characters" with test_tabs {
  play(() => {
    party = dealt_to_ann(["A", "B", "C", "D"].map(last => "W".repeat(29) + last).join(", "))
    (tab, first) = (party.open(party.ann), word_of(party, party.ann))
    tab.resize(390, 800)
    button = tab.bounding_box("Another word")
    expect 0.0 <= button.x and button.x + button.width <= 390.0
    expect not tab.overflows_horizontally(css("html"))
    ask_and_confirm(tab)
    expect becomes_true(5s, () => word_shown(tab) != first)
  })
}
