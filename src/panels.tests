import json
import tasks
import test_tabs { css }
import server/scenarios { kill, start, TestClient }
import ../share/words { Word }
import ./account { joined }
import ./games
import ./guessing { CoveredCard }
import ./lobby
import ./main { play }
import ./party { corner, drawn_fresh, gathered, guest, Party, picture_shown }
import ./rounds

with scenarios

// The panel guesses right, and the next guessing opens if there is one. Returns the panel.
fn pass_a_size(party: Party, guessers: [TestClient]) -> List<TestClient> {
  panel = party.judges(guessers)
  party.judge(party.hal, right: panel)
  party.end_round()
  if party.board(party.hal).phase is :retouching { party.open_guessing() }
  panel
}

test "three different pairs judge the three sizes, and nobody else may" {
  play(() => {
    (party, guessers) = drawn_fresh(6)
    var used = List<Text>()
    for _ in [12, 10, 8] {
      panel = party.ids_of(party.judges(guessers))
      expect panel.size == 2 and not panel.any(id => used.has(id))
      for other in guessers {
        id = party.id_of(other)
        if panel.has(id) { continue }
        expect party.judge(party.hal, right: [other]) fails e
          and e.message
            == if used.has(id) {
              "You were on this icon's panel at a larger size, so it needs fresh eyes now."
            } else {
              "You aren't on this icon's panel."
            }
      }

      used.append(party.ids_of(pass_a_size(party, guessers)))
    }

    board = party.board(party.hal)
    expect board.stories[0].status is :champion
    expect board.scores.map(it => it.points) == [9, 1, 1, 1, 1, 1, 1]
      and board.scores[0].name == "Hal"
  })
}

test "eight guessers make panels of 2, 3 and 3" with test_tabs {
  play(() => {
    (party, guessers) = drawn_fresh(8)
    for size in [2, 3, 3] { expect pass_a_size(party, guessers).size == size }
    tab = party.open(party.ann)
    expect tab.texts(css(".mistakes .tally")) == ["2 of 2 right", "3 of 3 right", "3 of 3 right"]
    expect tab.is_visible("Fresh eyes judged this game: each icon had a new panel at every size.")
  })
}

test "a waiting icon gains a stand-in for the guess that it lacks, right or wrong" {
  play(() => {
    (party, guessers) = drawn_fresh(8)
    [keen, idle] = party.judges(guessers) else panic("a third of eight is two")
    is_right = each(true, false)
    if is_right {
      party.judge(party.hal, right: [keen])
    } else {
      party.judge(party.hal, wrong: [keen])
    }

    party.end_round()
    expect party.card_by(party.hal).picture.side == 12 and party.progress() == (1, 3)

    idle_id = party.id_of(idle)
    expect party.ids_of(party.judges(guessers)).has(idle_id)
    stand_ins = party.judges(guessers).filter(it => party.id_of(it) != idle_id)
    expect stand_ins.size == 1
    if not is_right { return }

    party.judge(party.hal, right: stand_ins)
    party.end_round()
    party.open_guessing()
    for size in [2, 3] {
      panel = party.ids_of(pass_a_size(party, guessers))
      expect panel.size == size and not panel.has(idle_id)
    }
  })
}

test "there's no stand-in until the later sizes can spare one" {
  play(() => {
    (party, guessers) = drawn_fresh(6)
    first = party.ids_of(party.judges(guessers))
    party.end_round()
    everyone = guessers + [guest("Ivy", party.code)]
    expect party.ids_of(party.judges(everyone)) == first

    for _ in [2, 3] {
      party.end_round()
      panel = party.ids_of(party.judges(everyone))
      expect panel.size == 3 and first.all(id => panel.has(id))
    }
  })
}

test "the same players get different panels in different games" {
  play(() => {
    (first, guessers) = drawn_fresh(6)
    var panels = Set<List<Text>>()
    for _ in 0..6 {
      party = first.next_game()
      party.play_to_guessing([party.hal])
      panels.add(party.ids_of(party.judges(guessers)))
    }

    expect panels.size > 1
  })
}

test "stand-ins are added once, though the host asks thrice while others join and guess" {
  play(() => {
    (party, guessers) = drawn_fresh(8)
    (code, panel, ivy) = (party.code, party.judges(guessers), joined("Ivy"))
    guess = Server.guessing.guess(code, 1, 1, party.labels_of(party.hal).0)
    replies = tasks.map_index(5, at => match at {
      0 => panel[0].post_call(guess)
      1 => ivy.post_call(Server.lobby.join(code))
      else => party.hal.post_call(Server.rounds.end_round(code, 1, 3))
    })

    expect replies[2..].count(reply => reply.status() == 200) == 1
    expect party.progress() == if replies[0].status() == 200 { (1, 3) } else { (0, 4) }
  })
}

test "a panel is appointed whole and once, even if the server crashes or its disk fails" {
  play(() => {
    (party, guessers) = drawn_fresh(8)
    party.judge(party.hal, right: party.judges(guessers))
    party.end_round()
    same_call = party.hal.with_header("idempotency-key", "second-round")
    opening = Server.rounds.open_guessing(party.code, 2)
    _ = simulate(() => same_call.post_call(opening))
    same_call.send(opening)
    panel = party.ids_of(party.judges(guessers))
    kill()
    start([])
    expect panel.size == 3 and party.ids_of(party.judges(guessers)) == panel
  })
}

// ## Who sees what

test "only the panel is sent the picture and the labels, and the rest see a covered card"
    with test_tabs {
  play(() => {
    (party, guessers) = drawn_fresh(6)
    (panel, others, hals) =
      (party.judges(guessers), party.onlookers(guessers), party.card_by(party.hal))
    expect (panel.size, others.size) == (2, 4)
    for judge in panel {
      expect judge.post_call(Server.games.board(party.code)).contains(json.encode(corner()))
      expect party.board(judge).cards.map(it => (it.picture, it.labels))
        == [(corner(), hals.labels)]
    }

    party.judge(party.hal, right: panel)
    for other in others {
      expect party.board(other).covered_cards
        == [CoveredCard { number: 1, side: 12, guess_count: 2 }]
      expect other.send(Server.guessing.peek(party.code, 1)) fails e and e.kind is :forbidden
      expect_nothing_sent(party, other, hals.labels)
    }

    tab = party.open(others[0])
    expect tab.texts(css(".cards article")) == ["Icon 1 12 × 12 2 guesses"]
    expect tab.has_text(css("aside"), "2 of 2 guesses made.")
    expect tab.has_text(css("aside"), "will shrink if most were right")

    party.end_round()
    for other in others { expect_nothing_sent(party, other, hals.labels) }
    tab.reload()
    expect tab.texts(css(".fates article")) == ["Icon 1 Shrunk to 10 × 10 0 guesses at 10 × 10"]
    expect tab.count(css(".fates .cover")) == 1
    expect picture_shown(party.open(panel[0]), "Icon 1") == corner(10)

    party.hal.send(Server.rounds.finish(party.code, 2))
    expect party.board(others[0]).stories[0].picture == corner(10)
  })
}

// access.tests tries the other routes.
fn expect_nothing_sent(party: Party, player: TestClient, labels: [Word]) {
  reply = player.post_call(Server.games.board(party.code))
  expect not labels.any(label => reply.contains("\"{label}\""))
  expect not [12, 10].any(side => reply.contains(json.encode(corner(side))))
}

const nothing_to_judge = "You have no icons to judge in this round."

test "a past judge watches the icon shrink, and is told why they can't guess" with test_tabs {
  play(() => {
    (party, guessers) = drawn_fresh(6)
    first = pass_a_size(party, guessers)
    tab = party.open(first[0])
    expect picture_shown(tab, "Icon 1, enlarged") == corner(10)
    expect tab.is_visible("At 12 × 12 you were on its panel, so fresh eyes judge it now.")
    expect tab.is_visible(nothing_to_judge) and not tab.is_visible("Yours stands")
    expect tab.is_disabled(party.labels_of(party.hal).0) and tab.is_visible("Peek")
    expect tab.texts(css(".roster .badge")) == ["0 of 1", "0 of 1"]
    expect not party.open(party.judges(guessers)[0]).is_visible(nothing_to_judge)
  })
}

test "a latecomer, and a judge whose guess stands, have nothing to judge" with test_tabs {
  play(() => {
    (party, guessers) = drawn_fresh(6)
    [keen, idle] = party.judges(guessers) else panic("a third of six is two")
    party.judge(party.hal, right: [keen])
    party.end_round()
    (ivy, waiting) = (party.open(guest("Ivy", party.code)), party.open(keen))
    expect ivy.texts(css(".cards article")) == ["Icon 1 12 × 12 1 guess, needs 2"]
    expect ivy.is_visible(nothing_to_judge) and ivy.has_text(css("aside"), "Fresh eyes is on.")
    expect waiting.is_visible(nothing_to_judge) and waiting.is_visible("Yours stands")
    expect not party.open(idle).is_visible(nothing_to_judge)
  })
}

test "a player's icons to judge come first, and stay put when they peek" with test_tabs {
  play(() => {
    party = gathered(numbered_words(28), has_fresh_eyes: true, guest_count: 6)
    everyone = party.everyone()
    party.play_to_guessing(everyone)
    past = numbers_to_judge(party, party.hal)
    for artist in everyone {
      number = party.card_by(artist).number
      party.judge(artist, right: everyone.filter(it => numbers_to_judge(party, it).has(number)))
    }

    party.end_round()
    party.open_guessing()
    (now, tab) = (numbers_to_judge(party, party.hal), party.open(party.hal))
    covered = party.board(party.hal).covered_cards.map(it => it.number)
    order = (now + past).map(it => Text("Icon {it}"))
      + [Text("Your icon")]
      + covered.map(it => Text("Icon {it}"))
    expect order.size == 7 and tab.texts(css(".cards h2")) == order

    label = copy party.board(party.hal).cards.filter(it => it.may_guess)[0].labels[0]
    party.hal.send(Server.guessing.guess(party.code, 2, now[0], label))
    party.hal.send(Server.guessing.peek(party.code, now[0]))
    tab.reload()
    expect tab.texts(css(".cards h2")) == order
  })
}

fn numbered_words(count: Int) -> Text { List.filled_by(count, at => "word {at}").join(",") }

fn numbers_to_judge(party: Party, player: TestClient) -> List<Int> {
  party.board(player).cards.filter(it => it.may_guess).map(it => it.number)
}

test "forty designers each have seven icons to judge, and the same ones after a restart"
    with test_tabs {
  set_time_limit(3m)
  play(() => {
    party = gathered(
      numbered_words(200),
      first_side: 20,
      guesses_needed: 3,
      has_fresh_eyes: true,
      guest_count: 39,
    )
    everyone = party.everyone()
    party.play_to_guessing(everyone)
    work = everyone.map(player => numbers_to_judge(party, player))
    expect work.all(numbers => numbers.size == 7)
    for number in 1..=40 { expect work.count(numbers => numbers.has(number)) == 7 }

    expect party.board(party.hal).stories.count(it => it.picture is not none) == 8
    tab = party.open(party.hal)
    expect tab.count(css(".cards .true-size")) == 8 and tab.count(css(".cards .cover")) == 32
    expect tab.is_visible("0 of 280 guesses made.")

    kill()
    start([])
    expect everyone.map(player => numbers_to_judge(party, player)) == work
  })
}
