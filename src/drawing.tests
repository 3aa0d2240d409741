// What an artist may draw, and the tools that they draw with. saving.tests follows a drawing from
// the grid to the server.
import test_tabs { css }
import server/scenarios { becomes_true, kill, start, wait }
import ./account { joined }
import ./main { play }
import ./party { corner, dealt, drawn, flipped, gathered, grid, guest, picture_shown, tick }
import ./rounds

with scenarios

test "a drawing is saved for its artist alone, and lasts through a restart" {
  play(() => {
    party = dealt()
    party.ann.send(Server.drawing.save(party.code, 1, corner(), false))
    kill()
    start([])
    expect party.board(party.ann).easel?.picture == corner()
    expect party.board(party.bo).easel?.picture == Picture.blank(12)
  })
}

test "a drawing needs a designer, the right size, and some ink to be handed in" {
  play(() => {
    party = dealt()
    (code, ann) = (party.code, party.ann)
    expect joined("Mal").send(Server.drawing.save(code, 1, corner(), true)) fails e
      and e.kind is :not_found
    expect guest("Di", code).send(Server.drawing.save(code, 1, corner(), true)) fails e
      and e.message == "You weren't dealt a word in this game."
    expect ann.send(Server.drawing.save(code, 1, Picture.blank(16), false)) fails e
      and e.message == "Your icon has to be 12 squares wide."
    expect ann.send(Server.drawing.save(code, 1, Picture.blank(12), true)) fails e
      and e.message == "Draw something first."
  })
}

test "the host opens the guessing once something is drawn, and then nobody can draw" {
  play(() => {
    party = dealt()
    (code, hal, ann) = (party.code, party.hal, party.ann)
    opening = Server.rounds.open_guessing(code, 1)
    expect hal.send(opening) fails e and e.message == "Nobody has drawn anything yet."
    ann.send(Server.drawing.save(code, 1, corner(), false))
    expect ann.send(opening) fails e and e.kind is :forbidden
    hal.send(opening)
    expect hal.send(opening) fails e and e.message == "The game has already moved on."
    expect ann.send(Server.drawing.save(code, 1, corner(), true)) fails e
      and e.message == "The game has moved on, so that change to your icon wasn't saved."
  })
}

test "several small retouches can't add up to more than the round allows" {
  play(() => {
    party = drawn()
    (code, ann) = (party.code, party.ann)
    party.judge(ann, right: [party.bo, party.cy])
    party.end_round()
    ann.send(Server.drawing.save(code, 2, flipped(corner(10), [0, 99]), false))
    ann.send(Server.drawing.save(code, 2, flipped(corner(10), [0, 99, 98]), false))
    expect ann.send(
      Server.drawing.save(code, 2, flipped(corner(10), [0, 99, 98, 1]), false)
    ) fails e and e.message == "You can change only 3 squares in this round."

    // The next size is made from the retouched picture, and has a limit of its own.
    ann.send(Server.drawing.save(code, 2, flipped(corner(10), [99]), true))
    party.open_guessing()
    party.judge(ann, right: [party.bo, party.cy])
    party.hal.send(Server.rounds.end_round(code, 2, 1))
    expect party.board(ann).easel?.picture == flipped(corner(8), [63])
    expect ann.send(Server.drawing.save(code, 3, flipped(corner(8), [0]), false)) fails e
      and e.message == "You can change only 1 square in this round."
  })
}

// ## Through the page

// A 12 by 12 picture that's blank below these rows.
fn top_rows(rows: [Str]) -> Picture { Picture.from_art(12, rows.join("").pad_end(144, '.')) }

test "an artist draws with each tool, and with the keys" with test_tabs {
  play(() => {
    party = dealt()
    tab = party.open(party.ann)
    expect tab.texts(css(".word")).first() == party.board(party.ann).easel?.word

    tab.point_at("Your grid", 2.5, 0.5)
    tab.pointer_down()
    tab.point_at("Your grid", 0.5, 2.5)
    tab.pointer_up()
    expect grid(tab) == top_rows(["..#.........", ".#..........", "#..........."])

    tab.click("Fill")
    tick(tab, 0, 0)
    tab.press("p")
    tick(tab, 0, 2)
    tab.click("Mirror")
    for key in ["right", "right", "right", "up", "space"] { tab.press_in("Your grid", key) }
    expected = top_rows(["###.........", "##.#....#..."])
    expect grid(tab) == expected

    tab.click("Start over")
    expect grid(tab).is_blank()
    tab.click("Undo")
    tab.click("Undo")
    expect grid(tab) == top_rows(["###.........", "##.........."])
    tab.click("Redo")

    wait(1s)
    tab.reload()
    expect grid(tab) == expected
    expect picture_shown(tab, "Your icon at 10 × 10") == expected.shrunk_to(10)
  })
}

test "the keys pick Mirror and Fill, and undo and redo a whole fill" with test_tabs {
  play(() => {
    party = dealt()
    tab = party.open(party.ann)
    (two_corners, all_black) = (top_rows(["#..........#"]), Picture.from_art(12, "#".repeat(144)))
    tab.press_in("Your grid", "m")
    tick(tab, 0, 0)
    expect grid(tab) == two_corners
    tab.press("f")
    tick(tab, 5, 5)
    expect grid(tab) == all_black
    tab.press("ctrl+z")
    expect grid(tab) == two_corners
    tab.press("ctrl+shift+z")
    expect grid(tab) == all_black
  })
}

test "the host deals, sees who is done, and is asked before cutting anyone short" with test_tabs {
  play(() => {
    party = gathered()
    (hal, ann) = (party.open(party.hal), party.open(party.ann))
    expect not ann.is_visible("Deal the words")
    hal.click("Deal the words")
    expect becomes_true(5s, () => ann.is_visible("Your secret word"))
    tick(ann, 0, 0)
    ann.click("I'm done")
    wait(2s)
    expect hal.is_visible("1 of 4 icons handed in.")
    expect hal.texts(css(".roster .badge")) == ["Drawing", "Done", "Drawing", "Drawing"]

    hal.click("Start the guessing")
    hal.click("Start anyway")
    expect becomes_true(5s, () => ann.is_visible("Round 1: guess"))
  })
}

test "at every size, the host is warned of leaving out an untouched icon just if it would be"
    with test_tabs {
  play(() => {
    shrinks = each(0..3)
    party = if shrinks == 0 { dealt() } else { drawn() }
    if shrinks == 0 { party.hand_in([party.bo]) }
    for done in 0..shrinks {
      if done > 0 { party.open_guessing() }
      party.judge(party.ann, right: [party.bo, party.cy])
      party.end_round()
    }

    hal = party.open(party.hal)
    hal.click("Start the guessing")
    warning = if shrinks == 0 { " One that hasn't been begun is left out." } else { "" }
    expect hal.texts(css("dialog p")) == ["Each icon will be judged as it stands.{warning}"]
    hal.click("Start anyway")
    board = party.board(party.ann)
    expect board.phase is :guessing
    expect board.cards.first_where(card => card.is_mine)?.picture
      == if shrinks == 0 { none } else { some(corner([10, 8][shrinks - 1])) }
  })
}

test "the host ends a round, and the artist's grid stops at the limit" with test_tabs {
  play(() => {
    party = drawn()
    party.judge(party.ann, right: [party.bo, party.cy])
    hal = party.open(party.hal)
    expect hal.is_visible("2 of 12 guesses made.")
    hal.type("Squares each may retouch", "2")
    hal.click("End the round")
    hal.click("End it anyway")

    ann = party.open(party.ann)
    tick(ann, 0, 0)
    expect ann.is_visible("1 of 2 changes left")
    tick(ann, 5, 0)
    tick(ann, 6, 0)
    expect grid(ann) == flipped(corner(10), [0, 5]) and ann.count(css(".changed")) == 2
    expect ann.has_text(css(".editor"), "That's all of your changes.")

    tick(ann, 0, 0)
    tick(ann, 6, 0)
    ann.click("I'm done")
    expect party.board(party.ann).easel?.picture == flipped(corner(10), [5, 6])
    ann.click("Start over")
    expect grid(ann) == corner(10)
  })
}
