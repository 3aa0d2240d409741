import tasks
import test_tabs { css }
import server/scenarios { kill, start, TestClient }
import ./account { joined }
import ./guessing
import ./hosting
import ./lobby
import ./main { play }
import ./party { drawn_fresh, guest, Party }
import ./rounds

with scenarios

// The panel guesses right, and the next guessing opens if there is one. Returns the panel.
fn pass_a_size(party: Party, guessers: [TestClient]) -> List<TestClient> {
  panel = party.judges(guessers)
  party.judge(party.hal, right: panel)
  party.end_round()
  if party.board(party.hal).phase is :retouching { party.open_guessing() }
  panel
}

test "three different pairs judge the three sizes, and nobody else may" {
  play(() => {
    (party, guessers) = drawn_fresh(6)
    var used = List<Text>()
    for _ in [12, 10, 8] {
      panel = party.ids_of(party.judges(guessers))
      expect panel.size == 2 and not panel.any(id => used.has(id))
      for other in guessers {
        id = party.id_of(other)
        if panel.has(id) { continue }
        expect party.judge(party.hal, right: [other]) fails e
          and e.message
            == if used.has(id) {
              "You were on this icon's panel at a larger size, so it needs fresh eyes now."
            } else {
              "You aren't on this icon's panel."
            }
      }

      used.append(party.ids_of(pass_a_size(party, guessers)))
    }

    board = party.board(party.hal)
    expect board.stories[0].status is :champion
    expect board.scores.map(it => it.points) == [9, 1, 1, 1, 1, 1, 1]
      and board.scores[0].name == "Hal"
  })
}

test "eight guessers make panels of 2, 3 and 3" with test_tabs {
  play(() => {
    (party, guessers) = drawn_fresh(8)
    for size in [2, 3, 3] { expect pass_a_size(party, guessers).size == size }
    expect party.open(party.ann).texts(css(".mistakes .tally"))
      == ["2 of 2 right", "3 of 3 right", "3 of 3 right"]
  })
}

test "a waiting icon gains a stand-in for the guess that it lacks, right or wrong" {
  play(() => {
    (party, guessers) = drawn_fresh(8)
    [keen, idle] = party.judges(guessers) else panic("a third of eight is two")
    is_right = each(true, false)
    if is_right {
      party.judge(party.hal, right: [keen])
    } else {
      party.judge(party.hal, wrong: [keen])
    }

    party.end_round()
    expect party.card_by(party.hal).picture.side == 12 and party.progress() == (1, 3)

    idle_id = party.id_of(idle)
    expect party.ids_of(party.judges(guessers)).has(idle_id)
    stand_ins = party.judges(guessers).filter(it => party.id_of(it) != idle_id)
    expect stand_ins.size == 1
    if not is_right { return }

    party.judge(party.hal, right: stand_ins)
    party.end_round()
    party.open_guessing()
    for size in [2, 3] {
      panel = party.ids_of(pass_a_size(party, guessers))
      expect panel.size == size and not panel.has(idle_id)
    }
  })
}

test "there's no stand-in until the later sizes can spare one" {
  play(() => {
    (party, guessers) = drawn_fresh(6)
    first = party.ids_of(party.judges(guessers))
    party.end_round()
    everyone = guessers + [guest("Ivy", party.code)]
    expect party.ids_of(party.judges(everyone)) == first

    for _ in [2, 3] {
      party.end_round()
      panel = party.ids_of(party.judges(everyone))
      expect panel.size == 3 and first.all(id => panel.has(id))
    }
  })
}

test "the same players get different panels in different games" {
  play(() => {
    (first, guessers) = drawn_fresh(6)
    setup = first.board(first.hal).setup else panic("the host has it")
    var panels = Set<List<Text>>()
    for _ in 0..6 {
      party = Party { ..first, code: first.hal.send(Server.hosting.create(setup)) }
      for guesser in guessers {
        guesser.send(Server.lobby.join(party.code))
        guesser.send(Server.lobby.set_designer(party.code, false))
      }

      party.hal_draws()
      panels.add(party.ids_of(party.judges(guessers)))
    }

    expect panels.size > 1
  })
}

test "stand-ins are added once, though the host asks thrice while others join and guess" {
  play(() => {
    (party, guessers) = drawn_fresh(8)
    (code, panel, ivy) = (party.code, party.judges(guessers), joined("Ivy"))
    guess = Server.guessing.guess(code, 1, 1, party.labels_of(party.hal).0)
    replies = tasks.map_index(5, at => match at {
      0 => panel[0].post_call(guess)
      1 => ivy.post_call(Server.lobby.join(code))
      else => party.hal.post_call(Server.rounds.end_round(code, 1, 3))
    })

    expect replies[2..].count(reply => reply.status() == 200) == 1
    expect party.progress() == if replies[0].status() == 200 { (1, 3) } else { (0, 4) }
  })
}

test "a panel is appointed whole and once, even if the server crashes or its disk fails" {
  play(() => {
    (party, guessers) = drawn_fresh(8)
    party.judge(party.hal, right: party.judges(guessers))
    party.end_round()
    same_call = party.hal.with_header("idempotency-key", "second-round")
    opening = Server.rounds.open_guessing(party.code, 2)
    _ = simulate(() => same_call.post_call(opening))
    same_call.send(opening)
    panel = party.ids_of(party.judges(guessers))
    kill()
    start([])
    expect panel.size == 3 and party.ids_of(party.judges(guessers)) == panel
  })
}
