import calls { Edit }
import server/access_test { Customer }
import server/scenarios { anonymous, checkpoint, Reply, TestClient }
import server/two_worlds { Worlds }
import ../share/picture { Picture }
import ../share/words { Word }
import ./account { joined, mailed_code, signed_in }
import ./another_word
import ./dealing
import ./drawing
import ./games
import ./guessing
import ./hosting { Setup }
import ./lobby
import ./main { play }
import ./party {
  corner, dealt, drawn, drawn_by_hal, flipped, four_words, gathered, host_game, Party,
}
import ./people { invited }
import ./reset
import ./rounds

// This fails if a user can see or change what's another's, or use what's only for staff. It finds
// each export by itself. What the app is meant to share is listed here.
test "each route keeps users apart" with scenarios {
  set_time_limit(5m)
  access_test.run(play, set_up_users, [
    :shared("/_calls/account/join"),
    :shared("/_calls/reset/*"),
    // A game's code is its invitation, so it works for whoever has it.
    :shared("/_calls/lobby/invitation"),
    :shared("/_calls/lobby/join"),
  ])
}

// The test above lets a `:shared` route send anything. This one plays a scene twice, changing only
// a secret, and fails if any route then sends an outsider something different.
test "only staff can tell what a member's email address is" with scenarios {
  set_time_limit(5m)
  two_worlds.run(play, worlds => {
    (admin, (bo, _)) = (signed_in("admin"), invited("bo"))
    _ = worlds.secretly_either(
      owner: admin,
      outsiders: [bo, anonymous()],
      () => admin.post_call(Server.people.invite("Ann", "ann@example.com", :member)),
      () => admin.post_call(Server.people.invite("Ann", "amy@example.com", :member)),
    )

    // The test can't make up the arguments for hosting and playing a game.
    friends = [joined("cy"), joined("di")]
    play_a_round(host_game(bo, setup_by("Bo"), guessers: friends), bo, friends)
    waiting = host_game(bo, setup_by("Bo"), guessers: friends)
    setup = bo.send(Server.games.board(waiting))?.setup else panic("they host it")
    _ = bo.send(Server.hosting.change(waiting, Edit.of(setup, setup)))
  })
}

// ## Words
// privacy.stet covers only the calls that it lists, and these find any export that's added later.
// The routes are tried where a scene stops, so there's a test for each phase.

test "no route tells a judge an icon's word, while it's being drawn" with scenarios {
  set_time_limit(5m)
  two_worlds.run(play, worlds => { _ = deal_secretly(edit worlds) })
}

test "no route tells a judge an icon's word, in the first guessing" with scenarios {
  set_time_limit(5m)
  two_worlds.run(play, worlds => {
    party = deal_secretly(edit worlds)
    party.open_guessing()
    for judge in party.guests() { judge.send(Server.guessing.guess(party.code, 1, 1, "owl")) }
  })
}

test "no route tells a judge an icon's word, while it's being retouched" with scenarios {
  set_time_limit(5m)
  two_worlds.run(play, worlds => shrink_hals(deal_secretly(edit worlds)))
}

test "no route tells a judge an icon's word, in the second guessing" with scenarios {
  set_time_limit(5m)
  two_worlds.run(play, worlds => {
    party = deal_secretly(edit worlds)
    shrink_hals(party)
    party.open_guessing()
    party.ann.send(Server.guessing.guess(party.code, 2, 1, hedge(party.labels_of(party.hal).0)))
  })
}

test "no route tells a judge a waiting icon's word, while another is being retouched"
    with scenarios {
  set_time_limit(5m)
  two_worlds.run(play, worlds => keep_cys_waiting(deal_secretly(edit worlds, cy_draws: true)))
}

test "no route tells a judge a waiting icon's word, in the second guessing" with scenarios {
  set_time_limit(5m)
  two_worlds.run(play, worlds => {
    party = deal_secretly(edit worlds, cy_draws: true)
    keep_cys_waiting(party)
    party.open_guessing()
  })
}

test "no route tells another player that a designer has had another word" with scenarios {
  set_time_limit(5m)

  // Once the guessing is open, they could peek at the word.
  two_worlds.run(
    play,
    worlds => {
      party = dealt()
      _ = worlds.secretly(
        owner: party.ann,
        outsiders: [party.hal, party.bo],
        () => party.ann.post_call(Server.another_word.ask(party.code)),
      )
      for artist in [party.hal, party.bo] {
        artist.send(
          Server.drawing.save(party.code, 1, corner(), true, party.board(artist).easel?.word)
        )
      }

      reset_passwords([party.hal, party.bo])
    },
    except: ["POST /_calls/rounds/open_guessing"],
  )
}

// Deals words that differ between the worlds to Hal, and perhaps Cy, and has them draw. Ann and Bo
// can't peek, since a lone icon needs all three of its judges, and two icons share labels.
fn deal_secretly(edit worlds: Worlds, cy_draws: Bool = false) -> Party {
  party = gathered(guesses_needed: if cy_draws { 2 } else { 3 })
  Party { code, hal, ann, bo, cy, .. } = party
  designers: List<TestClient> = if cy_draws { [hal, cy] } else { [hal] }
  party.choose_designers(designers)
  setup = party.board(hal).setup else panic("he hosts it")

  // Both worlds shuffle alike, so swapping the words in pairs gives the same labels and other
  // words.
  first = Edit.of(setup, Setup { ..setup, words: "kite, owl, key, sun" })
  second = Edit.of(setup, Setup { ..setup, words: "owl, kite, sun, key" })
  _ = worlds.secretly_either(
    owner: hal,
    outsiders: [ann, bo],
    () => hal.post_call(Server.hosting.change(code, first)),
    () => hal.post_call(Server.hosting.change(code, second)),
  )
  reset_passwords([ann, bo])
  party.deal()
  party.hand_in(designers)
  party
}

// A label that's the same in both of those worlds, and is right in just one.
fn hedge(word: Word) -> Word {
  if word is "kite" | "owl" { "owl" } else { "sun" }
}

fn shrink_hals(party: Party) {
  party.open_guessing()
  party.judge(party.hal, right: party.guests())
  party.end_round()
  expect party.board(party.hal).easel?.picture.side == 10
}

// Hal's icon shrinks. Ann's guess at each icon is right in just one world, and is Cy's only one.
fn keep_cys_waiting(party: Party) {
  party.open_guessing()
  party.judge(party.hal, right: [party.bo, party.cy])
  for artist in [party.hal, party.cy] {
    (number, label) = (party.card_by(artist).number, hedge(party.labels_of(artist).0))
    party.ann.send(Server.guessing.guess(party.code, 1, number, label))
  }

  party.end_round()
  expect party.board(party.hal).easel?.picture.side == 10 and party.board(party.cy).easel is none
}

// ## Covered icons

test "no route sends a fresh player an icon's picture or labels, in the first guessing"
    with scenarios {
  set_time_limit(5m)
  two_worlds.run(play, worlds => draw_secretly(edit worlds, _ => {}))
}

test "no route sends a fresh player an icon's picture or labels, while it's being retouched"
    with scenarios {
  set_time_limit(5m)
  two_worlds.run(play, worlds => draw_secretly(edit worlds, party => party.end_round()))
}

test "no route sends a fresh player an icon's picture or labels, in the second guessing"
    with scenarios {
  set_time_limit(5m)
  two_worlds.run(play, worlds => draw_secretly(edit worlds, party => {
    party.end_round()
    party.open_guessing()
  }))
}

// Hal's icon has another picture and other labels in each world, and its first panel guesses right.
// The outsiders are Ivy, who joins after `go_on`, and a guesser who is still fresh by then.
fn draw_secretly(edit worlds: Worlds, go_on: fn(Party)) {
  (party, ivy) = (gathered(has_fresh_eyes: true, guest_count: 6), joined("Ivy"))
  guessers = party.guests()
  party.choose_designers([party.hal])
  _ = worlds.secretly_either(
    owner: party.hal,
    outsiders: [ivy],
    () => deal_and_draw(party, "kite, owl, key, sun", corner()),
    () => deal_and_draw(party, "bell, crown, duck, fish", flipped(corner(), [130, 131, 142, 143])),
  )

  party.open_guessing()
  party.judge(party.hal, right: party.judges(guessers))
  go_on(party)
  ivy.send(Server.lobby.join(party.code))

  // The lots have only now shown who is left, so this step just names one as an outsider.
  (onlooker, look) = (copy party.onlookers(guessers)[0], Server.games.board(party.code))
  _ = worlds.secretly_either(
    owner: party.hal,
    outsiders: [onlooker],
    () => party.hal.post_call(look),
    () => party.hal.post_call(look),
  )
  reset_passwords([ivy, onlooker])
}

fn deal_and_draw(party: Party, words: Str, picture: Picture) -> Reply {
  setup = party.board(party.hal).setup else panic("he hosts it")
  _ = party.hal.send(Server.hosting.change(party.code, Edit.of(setup, Setup { ..setup, words })))
  party.deal()
  party.hal.post_call(Server.drawing.save(party.code, 1, picture, true))
}

// ## Picks

// Ending a round or the game is meant to show what the guesses came to.
const telling: [Str] = ["POST /_calls/rounds/end_round", "POST /_calls/rounds/finish"]

test "nobody can tell which label another player has picked, in the first guessing" with scenarios {
  set_time_limit(5m)
  two_worlds.run(play, worlds => {
    party = drawn()
    (code, anns) = (party.code, party.card_by(party.ann))
    (word, decoy) = party.labels_of(party.ann)
    _ = worlds.secretly_either(
      owner: party.bo,
      outsiders: [party.hal, party.ann],
      () => party.bo.post_call(Server.guessing.guess(code, 1, anns.number, word)),
      () => party.bo.post_call(Server.guessing.guess(code, 1, anns.number, decoy)),
    )
    party.hal.send(Server.guessing.peek(code, anns.number))
    reset_passwords([party.hal, party.ann])
  }, except: telling)
}

test "nobody can tell which label another player has picked, in the second guessing"
    with scenarios {
  set_time_limit(5m)
  two_worlds.run(play, worlds => {
    party = drawn_by_hal(guesses_needed: 2)
    party.judge(party.hal, right: [party.ann, party.bo])
    party.end_round()
    party.open_guessing()
    _ = worlds.secretly_either(
      owner: party.bo,
      outsiders: [party.hal, party.ann],
      () => party.bo.post_call(Server.guessing.guess(party.code, 2, 1, "owl")),
      () => party.bo.post_call(Server.guessing.guess(party.code, 2, 1, "key")),
    )
    reset_passwords([party.hal, party.ann])
  }, except: telling)
}

test "nobody can tell who picked what in the first round, during the retouching" with scenarios {
  set_time_limit(5m)
  two_worlds.run(play, worlds => { _ = pick_secretly(edit worlds) }, except: telling)
}

test "nobody can tell who picked what in the first round, in the second guessing" with scenarios {
  set_time_limit(5m)
  two_worlds.run(play, worlds => pick_secretly(edit worlds).open_guessing(), except: telling)
}

test "nobody can tell who picked what in the first round, once the game is over" with scenarios {
  set_time_limit(5m)
  two_worlds.run(play, worlds => {
    // The final table would show a waiting icon's only guess.
    party = pick_secretly(edit worlds, has_lone_guess: false)
    party.hal.send(Server.rounds.finish(party.code, 2))
  })
}

// Plays a round in which Ann's icon shrinks, Hal's is out and Cy's waits. Bo and Cy swap their
// picks at the first two between the worlds, which keeps the totals and the scores.
fn pick_secretly(edit worlds: Worlds, has_lone_guess: Bool = true) -> Party {
  party = drawn()
  party.judge(party.ann, right: [party.hal])
  _ = worlds.secretly_either(
    owner: party.bo,
    outsiders: [party.hal, party.ann],
    () => split_picks(party, true, has_lone_guess),
    () => split_picks(party, false, has_lone_guess),
  )

  // The secret's owner has to read it, and no board shows a guess once the guessing is over.
  _ = party.board(party.bo)
  party.end_round()
  expect party.board(party.hal).stories.map(it => it.status)
    == [:in_play, :in_play, :in_play, :eliminated]
  expect party.board(party.hal).phase is :retouching
  reset_passwords([party.hal, party.ann])
  party
}

fn split_picks(party: Party, is_bo_right: Bool, has_lone_guess: Bool) -> Reply {
  (one, other) = if is_bo_right { (party.bo, party.cy) } else { (party.cy, party.bo) }
  party.judge(party.ann, right: [one], wrong: [other])
  party.judge(party.hal, right: [other], wrong: [one])
  if has_lone_guess {
    (number, (word, decoy)) = (party.card_by(party.cy).number, party.labels_of(party.cy))
    label = if is_bo_right { word } else { decoy }
    party.bo.send(Server.guessing.guess(party.code, 1, number, label))
  }

  party.bo.post_call(Server.games.board(party.code))
}

test "nobody can tell from an icon's waiting whether its guesses were right" with scenarios {
  set_time_limit(5m)

  // Ending the game is meant to show what the guesses came to.
  two_worlds.run(
    play,
    worlds => {
      party = drawn_by_hal(guesses_needed: 3)
      (word, decoy) = party.labels_of(party.hal)
      _ = worlds.secretly_either(
        owner: party.ann,
        outsiders: [party.hal, party.cy],
        () => both_pick(party, word),
        () => both_pick(party, decoy),
      )
      party.end_round()
      reset_passwords([party.hal, party.cy])
    },
    except: ["POST /_calls/rounds/finish"],
  )
}

fn both_pick(party: Party, label: Word) -> Reply {
  guess = Server.guessing.guess(party.code, 1, 1, label)
  party.bo.send(guess)
  party.ann.post_call(guess)
}

// ## Setting the scenes

// A test can't make up a mailed code. These are for others, or they'd sign the outsiders out.
fn reset_passwords(outsiders: [TestClient]) {
  for at, outsider in outsiders {
    name: Text = "forgetful-{at}"
    _ = joined(name)
    since = checkpoint()
    outsider.send(Server.reset.send_link("{name}@example.com"))
    outsider.send(Server.reset.set_password(mailed_code(name, since), "another-password"))
  }
}

// List what a lower role may use after `except`, so that a route that's added later is refused too.
const only_for_admins = """
  /_calls/people/* except /_calls/people/list /_calls/people/invite /_calls/people/withdraw
  /_calls/people/set_disabled
  """

// This is called for each of two users, on one server. If the test can't make an export work, it
// prints a line to add here, and a release waits for that.
fn set_up_users(name: Str) -> Customer {
  (user, signed_out, admin) = (joined(name), joined("old-{name}"), signed_in("admin"))
  expect signed_out.post("/_calls/sign_out", "").status() == 204
  ((clerk, _), (leaver, leaver_id)) =
    (invited("clerk-{name}", :staff), invited("left-{name}", :staff))
  friends = [joined("friend-{name}"), joined("pal-{name}")]
  set_up_games(name, user, friends)
  Customer {
    people: [user] + friends,
    staff: [copy admin, copy clerk],  // They may see every user's data.
    staff_only: ["/_calls/people/*"],
    refused: [(signed_out, "/_calls/account/my_name"), (clerk, only_for_admins)],
    leavers: [(leaver, admin.new_call(Server.people.set_disabled(leaver_id, true)))],
  }
}

// The test can't make most of these calls up, since each works in only one phase. This leaves one
// game in its lobby, one in play and one finished.
fn set_up_games(name: Str, host: TestClient, friends: [TestClient]) {
  setup = setup_by(name)
  waiting = host_game(host, setup, guessers: friends)
  board = host.send(Server.games.board(waiting)) else panic("they host it")
  host.send(Server.lobby.remove(waiting, board.players[2].id))

  ended = host_game(host, setup, guessers: friends)
  play_a_round(ended, host, friends)
  host.send(Server.rounds.finish(ended, 2))
  play_a_round(host_game(host, setup, guessers: friends, follows: ended), host, friends)
}

fn setup_by(name: Str) -> Setup {
  Setup { title: "{name}'s game", words: four_words, first_side: 12, guesses_needed: 1 }
}

fn play_a_round(code: Str, host: TestClient, friends: [TestClient]) {
  host.send(Server.dealing.deal(code))
  host.send(Server.another_word.ask(code))
  word = host.send(Server.games.board(code))?.easel?.word
  host.send(Server.drawing.save(code, 1, corner(), true, word))
  host.send(Server.rounds.open_guessing(code, 1))
  host.send(Server.rounds.end_round(code, 1, 3))
  friends[0].send(Server.guessing.guess(code, 2, 1, "owl"))
  friends[1].send(Server.guessing.peek(code, 1))
}
