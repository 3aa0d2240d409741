import random
import test_tabs { BrowserTab, css }
import server/scenarios { becomes_true, kill, start, wait }
import ../share/revision { Origin }
import ./account { joined }
import ./main { play }
import ./party {
  corner, dealt, drawn, flipped, gathered, guest, make_waits_exact, picture_shown, tick,
}
import ./rounds

with scenarios

test "a drawing is saved for its artist alone, and lasts through a restart" {
  play(() => {
    party = dealt()
    party.ann.send(Server.drawing.save(party.code, 1, corner(), false))
    kill()
    start([])
    expect party.board(party.ann).easel?.picture == corner()
    expect party.board(party.bo).easel?.picture == Picture.blank(12)
  })
}

test "a drawing needs a designer, the right size, and some ink to be handed in" {
  play(() => {
    party = dealt()
    (code, ann) = (party.code, party.ann)
    expect joined("Mal").send(Server.drawing.save(code, 1, corner(), true)) fails e
      and e.kind is :not_found
    expect guest("Di", code).send(Server.drawing.save(code, 1, corner(), true)) fails e
      and e.message == "You weren't dealt a word in this game."
    expect ann.send(Server.drawing.save(code, 1, Picture.blank(16), false)) fails e
      and e.message == "Your icon has to be 12 squares wide."
    expect ann.send(Server.drawing.save(code, 1, Picture.blank(12), true)) fails e
      and e.message == "Draw something first."
  })
}

test "the host opens the guessing once something is drawn, and then nobody can draw" {
  play(() => {
    party = dealt()
    (code, hal, ann) = (party.code, party.hal, party.ann)
    opening = Server.rounds.open_guessing(code, 1)
    expect hal.send(opening) fails e and e.message == "Nobody has drawn anything yet."
    ann.send(Server.drawing.save(code, 1, corner(), false))
    expect ann.send(opening) fails e and e.kind is :forbidden
    hal.send(opening)
    expect hal.send(opening) fails e and e.message == "The game has already moved on."
    expect ann.send(Server.drawing.save(code, 1, corner(), true)) fails e
      and e.message == "The game has moved on, so that change to your icon wasn't saved."
  })
}

test "a save replaces only what its device has heard of, or saved itself" {
  play(() => {
    party = dealt()
    (code, ann) = (party.code, party.ann)
    (laptop, phone) = (Origin { device: "laptop", seen: 0 }, Origin { device: "phone", seen: 0 })
    ann.send(Server.drawing.save(code, 1, corner(), false, origin: phone))
    ann.send(Server.drawing.save(code, 1, Picture.blank(12), false, origin: phone))
    kill()
    start([])
    expect ann.send(Server.drawing.save(code, 1, corner(), true, origin: laptop)) fails e
      and e.message == "Your icon was changed on another device, so that change to it wasn't saved."

    seen = party.board(ann).easel?.revision.number else panic("she's drawing")
    ann.send(Server.drawing.save(code, 1, corner(), true, origin: Origin { ..laptop, seen }))
    expect ann.send(Server.drawing.save(code, 1, corner(), false, origin: phone)) fails _
    expect party.board(ann).easel is some(kept) and kept.picture == corner() and kept.is_ready
  })
}

test "several small retouches can't add up to more than the round allows" {
  play(() => {
    party = drawn()
    (code, ann) = (party.code, party.ann)
    party.judge(ann, right: [party.bo, party.cy])
    party.end_round()
    ann.send(Server.drawing.save(code, 2, flipped(corner(10), [0, 99]), false))
    ann.send(Server.drawing.save(code, 2, flipped(corner(10), [0, 99, 98]), false))
    expect ann.send(
      Server.drawing.save(code, 2, flipped(corner(10), [0, 99, 98, 1]), false)
    ) fails e and e.message == "You can change only 3 squares in this round."

    // The next size is made from the retouched picture, and has a limit of its own.
    ann.send(Server.drawing.save(code, 2, flipped(corner(10), [99]), true))
    party.open_guessing()
    party.judge(ann, right: [party.bo, party.cy])
    party.hal.send(Server.rounds.end_round(code, 2, 1))
    expect party.board(ann).easel?.picture == flipped(corner(8), [63])
    expect ann.send(Server.drawing.save(code, 3, flipped(corner(8), [0]), false)) fails e
      and e.message == "You can change only 1 square in this round."
  })
}

// ## Through the page

// A 12 by 12 picture that's blank below these rows.
fn top_rows(rows: [Str]) -> Picture { Picture.from_art(12, rows.join("").pad_end(144, '.')) }

fn grid(tab: BrowserTab) -> Picture { picture_shown(tab, "Your grid") }

test "an artist draws with each tool, and with the keys" with test_tabs {
  play(() => {
    party = dealt()
    tab = party.open(party.ann)
    expect tab.texts(css(".word")).first() == party.board(party.ann).easel?.word

    tab.point_at("Your grid", 2.5, 0.5)
    tab.pointer_down()
    tab.point_at("Your grid", 0.5, 2.5)
    tab.pointer_up()
    expect grid(tab) == top_rows(["..#.........", ".#..........", "#..........."])

    tab.click("Fill")
    tick(tab, 0, 0)
    tab.press("p")
    tick(tab, 0, 2)
    tab.click("Mirror")
    for key in ["right", "right", "right", "up", "space"] { tab.press_in("Your grid", key) }
    expected = top_rows(["###.........", "##.#....#..."])
    expect grid(tab) == expected

    tab.click("Start over")
    expect grid(tab).is_blank()
    tab.click("Undo")
    tab.click("Undo")
    expect grid(tab) == top_rows(["###.........", "##.........."])
    tab.click("Redo")

    wait(1s)
    tab.reload()
    expect grid(tab) == expected
    expect picture_shown(tab, "Your icon at 10 × 10") == expected.shrunk_to(10)
  })
}

test "the keys pick Mirror and Fill, and undo and redo a whole fill" with test_tabs {
  play(() => {
    party = dealt()
    tab = party.open(party.ann)
    (two_corners, all_black) = (top_rows(["#..........#"]), Picture.from_art(12, "#".repeat(144)))
    tab.press_in("Your grid", "m")
    tick(tab, 0, 0)
    expect grid(tab) == two_corners
    tab.press("f")
    tick(tab, 5, 5)
    expect grid(tab) == all_black
    tab.press("ctrl+z")
    expect grid(tab) == two_corners
    tab.press("ctrl+shift+z")
    expect grid(tab) == all_black
  })
}

test "no stroke is lost on a bad network, and a second device keeps up" with test_tabs {
  play(() => {
    party = dealt()
    (laptop, phone) = (party.open(party.ann), party.ann.open_tab("/games/{party.code}", "phone"))
    laptop.set_network(each(:lost_reply(1), :lost_request(1), :late_request(3s)))
    for column in 0..6 {
      tick(laptop, column, 0)
      wait(700ms)
    }

    expect becomes_true(45s, () => laptop.is_visible("Saved"))
    expect becomes_true(5s, () => grid(phone) == top_rows(["######......"]))
    tick(phone, 11, 0)
    expect becomes_true(5s, () => grid(laptop) == top_rows(["######.....#"]))
  })
}

test "the host deals, sees who is done, and is asked before cutting anyone short" with test_tabs {
  play(() => {
    party = gathered()
    (hal, ann) = (party.open(party.hal), party.open(party.ann))
    expect not ann.is_visible("Deal the words")
    hal.click("Deal the words")
    expect becomes_true(5s, () => ann.is_visible("Your secret word"))
    tick(ann, 0, 0)
    ann.click("I'm done")
    wait(2s)
    expect hal.is_visible("1 of 4 icons handed in.")
    expect hal.texts(css(".roster .badge")) == ["Drawing", "Done", "Drawing", "Drawing"]

    hal.click("Start the guessing")
    hal.click("Start anyway")
    expect becomes_true(5s, () => ann.is_visible("Round 1: guess"))
  })
}

test "in retouching, the host isn't told that an untouched icon is left out" with test_tabs {
  play(() => {
    party = drawn()
    party.judge(party.ann, right: [party.bo, party.cy])
    party.end_round()
    hal = party.open(party.hal)
    hal.click("Start the guessing")
    expect hal.texts(css("dialog p")) == ["Each icon will be judged as it stands."]
    hal.click("Start anyway")
    expect party.card_by(party.ann).picture == corner(10)
  })
}

test "at every size, the host is warned of leaving out an untouched icon just if it would be"
    with test_tabs {
  play(() => {
    shrinks = each(0..3)
    party = if shrinks == 0 { dealt() } else { drawn() }
    if shrinks == 0 {
      party.bo.send(Server.drawing.save(party.code, 1, corner(), true))
    }

    for done in 0..shrinks {
      if done > 0 { party.open_guessing() }
      party.judge(party.ann, right: [party.bo, party.cy])
      party.end_round()
    }

    hal = party.open(party.hal)
    hal.click("Start the guessing")
    expect hal.has_text(css("dialog"), "Each icon will be judged as it stands.")
    is_warned = hal.has_text(css("dialog"), "One that hasn't been begun is left out.")
    hal.click("Start anyway")
    board = party.board(party.ann)
    is_left_out = not board.cards.any(card => card.is_mine)
    expect board.phase is :guessing and is_warned == is_left_out
  })
}

test "the host ends a round, and the artist's grid stops at the limit" with test_tabs {
  play(() => {
    party = drawn()
    party.judge(party.ann, right: [party.bo, party.cy])
    hal = party.open(party.hal)
    expect hal.is_visible("2 of 12 guesses made.")
    hal.type("Squares each may retouch", "2")
    hal.click("End the round")
    hal.click("End it anyway")

    ann = party.open(party.ann)
    tick(ann, 0, 0)
    expect ann.is_visible("1 of 2 changes left")
    tick(ann, 5, 0)
    tick(ann, 6, 0)
    expect grid(ann) == flipped(corner(10), [0, 5]) and ann.count(css(".changed")) == 2
    expect ann.has_text(css(".editor"), "That's all of your changes.")

    tick(ann, 0, 0)
    tick(ann, 6, 0)
    ann.click("I'm done")
    expect party.board(party.ann).easel?.picture == flipped(corner(10), [5, 6])
    ann.click("Start over")
    expect grid(ann) == corner(10)
  })
}

test "what's drawn during an outage stays on the grid, and is handed in afterward" with test_tabs {
  play(() => {
    party = dealt()
    tab = party.open(party.ann)
    tab.set_network(:offline)
    tick(tab, 1, 0)
    wait(1m)
    expect tab.is_visible("Not saved yet") and grid(tab) == top_rows([".#"])
    tab.set_network(:ok)
    tab.click("I'm done")
    expect becomes_true(30s, () => party.board(party.ann).easel?.picture == top_rows([".#"]))
  })
}

test "an artist who never pauses is still judged on what they've drawn" with test_tabs {
  play(() => {
    party = dealt()
    party.bo.send(Server.drawing.save(party.code, 1, corner(), true))
    tab = party.open(party.ann)
    make_waits_exact()
    tab.focus("Your grid")
    for _ in 0..11 {
      for key in ["space", "right"] {
        tab.press(key)
        wait(100ms)
      }
    }

    party.open_guessing()
    expect party.board(party.ann).cards.any(card => card.is_mine)
  })
}

test "what's drawn during an outage is saved when that ends, with nothing to press" with test_tabs {
  play(() => {
    party = dealt()
    tab = party.open(party.ann)
    tab.set_network(:offline)
    tick(tab, 1, 0)
    wait(1m)
    tab.set_network(:ok)
    expect becomes_true(15s, () => party.board(party.ann).easel?.picture == top_rows([".#"]))
    expect becomes_true(5s, () => tab.is_visible("Saved"))
  })
}

test "an artist is asked before leaving a drawing that isn't saved" with test_tabs {
  play(() => {
    party = dealt()
    tab = party.open(party.ann)
    tab.set_network(:offline)
    tick(tab, 1, 0)
    wait(1m)
    tab.set_network(:ok)
    tab.click("Your account")
    expect tab.address() == "/games/{party.code}"

    tab.click("I'm done")
    wait(1s)
    tab.click("Your account")
    expect tab.address() == "/account"
  })
}

test "whatever the pace and the outages, the server soon has what's on the grid" with test_tabs {
  set_time_limit(2m)
  play(() => {
    party = dealt()
    tab = party.open(party.ann)
    make_waits_exact()
    var rng = random.new(u32(each(0..4))), drawn_so_far = 0
    for _ in 0..6 {
      is_outage = rng.chance(0.5)
      if is_outage { tab.set_network(:offline) }

      // Each tick blackens one more square, so a count says how far behind the server is.
      pause = [50ms, 250ms, 2s][rng.below(3)]
      for _ in 0..=rng.below(20) {
        tick(tab, drawn_so_far % 12, drawn_so_far / 12)
        drawn_so_far += 1
        wait(pause)
      }

      if is_outage {
        wait([1s, 40s, 5m][rng.below(3)])
        tab.set_network(:ok)
        wait(30s)
      }

      saved = party.board(party.ann).easel?.picture.squares.count(it => it) else 0
      expect pause * (drawn_so_far - saved) <= if is_outage { 0s } else { 500ms }
    }

    wait(1s)
    expect party.board(party.ann).easel?.picture == grid(tab)
  })
}

test "a device that comes back doesn't save over what's been drawn on another" with test_tabs {
  play(() => {
    party = dealt()
    laptop = party.open(party.ann)
    laptop.set_network(:offline)
    tick(laptop, 1, 0)
    wait(1m)
    party.ann.send(Server.drawing.save(party.code, 1, corner(), true))
    laptop.set_network(:ok)
    wait(1m)
    expect party.board(party.ann).easel is some(kept) and kept.picture == corner() and kept.is_ready
    expect laptop.is_visible("Not saved yet") and grid(laptop) == top_rows([".#"])
  })
}
