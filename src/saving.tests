// An artist is judged on what they drew, whatever the network does and whichever device they use.
import random
import test_server { every_time, NetworkMode }
import test_tabs { BrowserTab, css }
import server/scenarios { becomes_true, kill, start, TestClient, wait }
import ../share/picture { Picture }
import ../share/revision { Origin }
import ./drawing
import ./main { play }
import ./party { corner, dealt, drawn, flipped, grid, make_waits_exact, Party, tick }

with scenarios
with test_tabs

const handed_in = "Handed in. You can still change it until the guessing starts."

const overtaken_warning = "aren't saved, because your icon was changed on another device"

fn says(tab: BrowserTab, words: Str) -> Bool { tab.has_text(css("body"), words) }

// The squares from `from` up to `to` are black, counting row by row.
fn inked(from: Int, to: Int) -> Picture {
  Picture { side: 12, squares: List.filled_by(144, at => from <= at < to) }
}

// Ticks those squares of a 12 by 12 grid, with a pause after each.
fn ink(tab: BrowserTab, from: Int, to: Int, pause: Duration = 0s) {
  for at in from..to {
    tick(tab, at % 12, at / 12)
    wait(pause)
  }
}

// The icon's saved picture, and whether it's handed in.
fn saved(party: Party, artist: TestClient) -> (Picture, Bool) {
  easel = party.board(artist).easel else panic("they have nothing to draw")
  (easel.picture, easel.is_ready)
}

fn seen_by(party: Party, judge: TestClient, artist: TestClient) -> Picture? {
  number = party.card_by(artist).number
  copy party.board(judge).cards.first_where(card => card.number == number)?.picture
}

// Hal's and Ann's icons have shrunk to `corner(10)`, and they may each change three squares.
fn retouching() -> Party {
  party = drawn()
  for artist in [party.hal, party.ann] { party.judge(artist, right: [party.bo, party.cy]) }
  party.end_round()
  party
}

fn expect_grid_stays(tab: BrowserTab, picture: Picture, time: Duration) {
  expect not becomes_true(time, () => grid(tab) != picture)
}

fn expect_all_show(tabs: [BrowserTab], picture: Picture) {
  expect becomes_true(5s, () => tabs.all(tab => grid(tab) == picture and tab.is_visible("Saved")))
}

const networks: List<NetworkMode> = [
  :ok,
  :offline,
  :offline,
  :late_reply(3s),
  :late_request(3s),
  :lost_reply(1),
  :lost_request(1),
]

// These fall before, during and after a save, and the last outlasts the page's own retries.
const pauses: List<Duration> = [0s, 200ms, 700ms, 3s, 45s]

// ## As it's drawn

test "an artist who never pauses is still judged on what they've drawn" {
  play(() => {
    party = dealt()
    party.hand_in([party.bo])
    tab = party.open(party.ann)
    make_waits_exact()
    tab.focus("Your grid")
    for _ in 0..11 {
      for key in ["space", "right"] {
        tab.press(key)
        wait(100ms)
      }
    }

    party.open_guessing()
    expect party.board(party.ann).cards.any(card => card.is_mine)
  })
}

test "what's drawn in a long outage stays on the grid, and is saved or handed in afterward" {
  play(() => {
    party = dealt()
    tab = party.open(party.ann)
    tab.set_network(:offline)
    ink(tab, 0, 1, pause: 1m)
    expect tab.is_visible("Not saved yet") and grid(tab) == inked(0, 1)
    tab.set_network(:ok)
    is_done = each(false, true)
    if is_done { tab.click("I'm done") }
    expect becomes_true(15s, () => saved(party, party.ann) == (inked(0, 1), is_done))
    expect becomes_true(5s, () => tab.is_visible(if is_done { handed_in } else { "Saved" }))
  })
}

test "an artist is asked before leaving a drawing that isn't saved" {
  play(() => {
    party = dealt()
    tab = party.open(party.ann)
    tab.set_network(:offline)
    ink(tab, 0, 1, pause: 1m)
    tab.set_network(:ok)
    tab.click("Your account")
    expect tab.address() == "/games/{party.code}"

    tab.click("I'm done")
    wait(1s)
    tab.click("Your account")
    expect tab.address() == "/account"
  })
}

test "whatever the pace and the outages, the server soon has what's on the grid" {
  set_time_limit(2m)
  play(() => {
    party = dealt()
    tab = party.open(party.ann)
    make_waits_exact()
    var rng = random.new(u32(each(0..4))), drawn_so_far = 0
    for _ in 0..6 {
      is_outage = rng.chance(0.5)
      if is_outage { tab.set_network(:offline) }

      // Each tick blackens one more square, so a count says how far behind the server is.
      pause = [50ms, 250ms, 2s][rng.below(3)]
      for _ in 0..=rng.below(20) {
        ink(tab, drawn_so_far, drawn_so_far + 1, pause)
        drawn_so_far += 1
      }

      if is_outage {
        wait([1s, 40s, 5m][rng.below(3)])
        tab.set_network(:ok)
        wait(30s)
      }

      saved_so_far = saved(party, party.ann).0.squares.count(it => it)
      expect pause * (drawn_so_far - saved_so_far) <= if is_outage { 0s } else { 500ms }
    }

    wait(1s)
    expect saved(party, party.ann).0 == grid(tab)
  })
}

// ## I'm done

test "what's drawn in a short outage is handed in" {
  play(() => {
    party = dealt()
    tab = party.open(party.ann)
    make_waits_exact()
    ink(tab, 0, 3, pause: 1s)
    tab.set_network(:offline)
    ink(tab, 3, 7, pause: 1s)
    tab.click("I'm done")
    expect_grid_stays(tab, inked(0, 7), 3s)
    tab.set_network(:ok)
    expect_grid_stays(tab, inked(0, 7), 10s)
    expect tab.is_visible(handed_in)
    party.open_guessing()
    expect seen_by(party, party.bo, party.ann) == inked(0, 7)
  })
}

test "what's retouched in a short outage is handed in" {
  play(() => {
    party = retouching()
    tab = party.open(party.ann)
    make_waits_exact()
    tab.set_network(:offline)
    ink(tab, 0, 3, pause: 1s)
    tab.click("I'm done")
    wait(3s)
    tab.set_network(:ok)
    retouched = flipped(corner(10), [0, 1, 2])
    expect_grid_stays(tab, retouched, 10s)
    expect tab.is_visible(handed_in)
    party.open_guessing()
    expect seen_by(party, party.bo, party.ann) == retouched
  })
}

test "a square that's still being saved is handed in, even the first" {
  play(() => {
    party = dealt()
    tab = party.open(party.ann)
    make_waits_exact()
    (earlier, delay, pause) = each((0, 5s, 700ms), (3, 1s, 600ms))
    ink(tab, 0, earlier, pause: 1s)
    tab.set_network(:late_reply(delay))
    ink(tab, earlier, earlier + 1, pause)
    tab.click("I'm done")
    expect not becomes_true(10s, () => says(tab, "Draw something first."))
    expect tab.is_visible(handed_in) and saved(party, party.ann) == (inked(0, earlier + 1), true)
  })
}

test "a blank grid isn't handed in, though it's still saved" {
  play(() => {
    party = dealt()
    tab = party.open(party.ann)
    ink(tab, 0, 1, pause: 1s)
    tab.click("Start over")
    tab.click("I'm done")
    expect says(tab, "Draw something first.")
    wait(10s)
    expect tab.is_visible("Saved") and saved(party, party.ann) == (Picture.blank(12), false)
  })
}

test "on any network, only its artist changes a grid, and the server ends up with their last word" {
  set_time_limit(2m)
  play(() => {
    party = dealt()
    tab = party.open(party.ann)
    make_waits_exact()
    var rng = random.new(u32(each(0..6))), count = 0, is_done = false
    for _ in 0..4 {
      tab.set_network(networks[rng.below(networks.size)], optional: true)
      for _ in 0..=rng.below(5) {
        is_done = count > 0 and not is_done and rng.chance(0.4)
        if is_done {
          tab.click("I'm done")
        } else {
          ink(tab, count, count + 1)
          count += 1
        }

        expect_grid_stays(tab, inked(0, count), pauses[rng.below(pauses.size)])
      }

      tab.set_network(:ok)
      expect_grid_stays(tab, inked(0, count), 20s)
      expect saved(party, party.ann) == (inked(0, count), is_done)
      expect tab.is_visible(if is_done { handed_in } else { "Saved" })
    }
  })
}

// ## Two devices

test "a save replaces only what its device has heard of, or saved itself" {
  play(() => {
    party = dealt()
    (code, ann) = (party.code, party.ann)
    (laptop, phone) = (Origin { device: "laptop", seen: 0 }, Origin { device: "phone", seen: 0 })
    ann.send(Server.drawing.save(code, 1, corner(), false, origin: phone))
    ann.send(Server.drawing.save(code, 1, Picture.blank(12), false, origin: phone))
    kill()
    start([])
    expect ann.send(Server.drawing.save(code, 1, corner(), true, origin: laptop)) fails e
      and e.message == "Your icon was changed on another device, so that change to it wasn't saved."

    seen = party.board(ann).easel?.revision.number else panic("she's drawing")
    ann.send(Server.drawing.save(code, 1, corner(), true, origin: Origin { ..laptop, seen }))
    expect ann.send(Server.drawing.save(code, 1, corner(), false, origin: phone)) fails _
    expect party.board(ann).easel is some(kept) and kept.picture == corner() and kept.is_ready
  })
}

test "no stroke is lost on a bad network, and a second device keeps up" {
  play(() => {
    party = dealt()
    (laptop, phone) = (party.open(party.ann), party.open_phone(party.ann))
    laptop.set_network(each(:lost_reply(1), :lost_request(1), :late_request(3s)))
    ink(laptop, 0, 6, pause: 700ms)
    expect becomes_true(45s, () => laptop.is_visible("Saved"))
    expect becomes_true(5s, () => grid(phone) == inked(0, 6))
    ink(phone, 11, 12)
    expect becomes_true(5s, () => grid(laptop) == flipped(inked(0, 6), [11]))
  })
}

// Hands in the last three rows.
fn hand_in_36(phone: BrowserTab) {
  ink(phone, 108, 144)
  phone.click("I'm done")
}

test "a device that comes back keeps its squares, and doesn't replace the other's until it's asked" {
  set_time_limit(2m)
  play(() => {
    party = dealt()
    (laptop, phone) = (party.open(party.ann), party.open_phone(party.ann))
    make_waits_exact()
    (count, outage) = each((1, 10s), (10, 10s), (10, 1m), (10, 10m))
    laptop.set_network(:offline)
    ink(laptop, 0, count, pause: 700ms)
    if each(false, true) { laptop.click("I'm done") }
    wait(outage - 700ms * count)
    hand_in_36(phone)
    laptop.set_network(:ok)
    wait(1m)
    expect saved(party, party.ann) == (inked(108, 144), true) and phone.is_visible(handed_in)
    expect grid(laptop) == inked(0, count) and says(laptop, overtaken_warning)

    laptop.click("I'm done")
    wait(2s)
    for tab in [laptop, phone] {
      expect grid(tab) == inked(0, count)
        and tab.is_visible(handed_in)
        and not says(tab, overtaken_warning)
    }
  })
}

test "a save that names no device, as an earlier release's page sends, overtakes a device too" {
  play(() => {
    party = dealt()
    laptop = party.open(party.ann)
    laptop.set_network(:offline)

    // The page is still sending its save after the first pause, and has given up by the second.
    ink(laptop, 0, 1, pause: each(10s, 1m))
    party.ann.send(Server.drawing.save(party.code, 1, corner(), true))
    laptop.set_network(:ok)
    wait(1m)
    expect saved(party, party.ann) == (corner(), true) and says(laptop, overtaken_warning)
    expect laptop.is_visible("Not saved yet") and grid(laptop) == inked(0, 1)
  })
}

test "reloading a device that's been overtaken takes up the other's work" {
  play(() => {
    party = dealt()
    (laptop, phone) = (party.open(party.ann), party.open_phone(party.ann))
    laptop.set_network(:offline)
    ink(laptop, 0, 3)
    ink(phone, 143, 144, pause: 1s)
    laptop.set_network(:ok)
    warning = css(".easel .warning")
    expect becomes_true(10s, () => laptop.count(warning) == 1)
    expect laptop.texts(warning)[0].ends_with("To keep that change instead, reload this page.")

    laptop.reload()
    expect grid(laptop) == inked(143, 144) and laptop.is_visible("Saved")
    expect laptop.count(warning) == 0 and laptop.is_disabled("Undo")
  })
}

test "a device isn't overtaken by its own save, whose reply was lost" {
  play(() => {
    party = dealt()
    tab = party.open(party.ann)
    make_waits_exact()

    // If every reply is lost for long enough, the page never learns that the square was saved.
    (lost, pause) = each((1, 500ms), (every_time, 2m))
    tab.set_network(:lost_reply(lost))
    ink(tab, 0, 1, pause)
    tab.set_network(:offline)
    ink(tab, 1, 5, pause: 700ms)
    wait(1m)
    tab.set_network(:ok)
    expect not becomes_true(20s, () => says(tab, "another device"))
    expect tab.is_visible("Saved") and saved(party, party.ann) == (inked(0, 5), false)
  })
}

test "if two devices draw at the same moment, one is saved and the other says that it isn't" {
  play(() => {
    party = dealt()
    tabs = [party.open(party.ann), party.open_phone(party.ann)]
    make_waits_exact()
    for square, tab in tabs { ink(tab, square, square + 1) }
    wait(10s)
    for square, tab in tabs {
      is_kept = saved(party, party.ann).0 == grid(tab)
      expect grid(tab) == inked(square, square + 1) and says(tab, overtaken_warning) != is_kept
    }

    expect tabs.count(tab => tab.is_visible("Saved")) == 1
  })
}

// Ticks a square that's never been ticked, or hands in. Returns what that device then wants saved.
fn make_move(edit rng: random.Rng, tab: BrowserTab, edit ticked: Int) -> (Picture, Bool) {
  hands_in = not grid(tab).is_blank() and tab.is_visible("I'm done") and rng.chance(0.4)
  if hands_in {
    tab.click("I'm done")
  } else {
    ink(tab, ticked, ticked + 1)
    ticked += 1
  }

  (grid(tab), hands_in)
}

test "whatever is done on two devices, one that's been away wins only if its artist then asks" {
  set_time_limit(2m)
  play(() => {
    party = dealt()
    tabs = [party.open(party.ann), party.open_phone(party.ann)]
    make_waits_exact()
    var rng = random.new(u32(each(0..6))), ticked = 0, expected = (Picture.blank(12), false)
    for _ in 0..3 {
      (away, home) = if rng.chance(0.5) { (tabs[0], tabs[1]) } else { (tabs[1], tabs[0]) }
      var away_wants: (Picture, Bool)? = none, home_wants: (Picture, Bool)? = none
      away.set_network(:offline)
      for _ in 0..=rng.below(5) {
        if rng.chance(0.6) {
          away_wants = make_move(edit rng, away, edit ticked)
        } else {
          home_wants = make_move(edit rng, home, edit ticked)
        }

        wait(pauses[rng.below(pauses.size)])
      }

      wait(1s)
      away.set_network(:ok)
      wait(30s)
      expected = home_wants else away_wants else expected
      expect saved(party, party.ann) == expected and grid(home) == expected.0
      expect grid(away) == (away_wants else expected).0
      expect says(away, overtaken_warning) == (grid(away) != expected.0)
        and not says(home, overtaken_warning)

      if says(away, overtaken_warning) {
        expected = make_move(edit rng, away, edit ticked)
        wait(2s)
        expect saved(party, party.ann) == expected and tabs.all(tab => grid(tab) == expected.0)
      }
    }
  })
}

// ## The host's own icon

const not_started = "The guessing hasn't started, because your icon was changed on another device."

// Everyone but Hal has handed in.
fn waiting_for_hal() -> Party {
  party = dealt()
  party.hand_in(party.guests())
  party
}

fn start_guessing(tab: BrowserTab) {
  tab.click("Start the guessing")
  if tab.is_visible("Start anyway") { tab.click("Start anyway") }
}

test "what the host draws or retouches in a short outage is judged" {
  play(() => {
    (party, count) = if each(false, true) { (retouching(), 3) } else { (waiting_for_hal(), 5) }
    tab = party.open(party.hal)
    make_waits_exact()
    expected = flipped(grid(tab), List.filled_by(count, at => at))
    tab.set_network(:offline)
    ink(tab, 0, count, pause: 1s)
    start_guessing(tab)
    wait(3s)
    tab.set_network(:ok)
    expect not becomes_true(10s, () => says(tab, "wasn't saved"))
    expect party.board(party.ann).phase is :guessing
    expect seen_by(party, party.ann, party.hal) == expected
  })
}

test "after a long outage the host's grid is saved, but the guessing waits for another press" {
  play(() => {
    party = dealt()
    tab = party.open(party.hal)
    make_waits_exact()
    tab.set_network(:offline)
    ink(tab, 0, 5, pause: 1s)
    tab.click("Start the guessing")
    tab.click("Start anyway")
    wait(5m)
    expect tab.is_visible("The guessing hasn't started, because the server couldn't be reached.")

    tab.set_network(:ok)
    wait(1m)
    expect saved(party, party.hal).0 == inked(0, 5) and party.board(party.ann).phase is :drawing
    tab.click("Start the guessing")
    tab.click("Start anyway")
    expect party.board(party.ann).phase is :guessing
    expect seen_by(party, party.ann, party.hal) == inked(0, 5)
  })
}

test "the guessing doesn't start if the host's grid is out of date, and they're told why" {
  play(() => {
    party = waiting_for_hal()
    (laptop, phone) = (party.open(party.hal), party.open_phone(party.hal))
    make_waits_exact()
    count = each(5, 0)
    laptop.set_network(:offline)
    ink(laptop, 0, count, pause: 1s)
    hand_in_36(phone)
    start_guessing(laptop)
    wait(3s)
    laptop.set_network(:ok)
    wait(10s)
    expect party.board(party.ann).phase is :drawing and says(laptop, not_started)
    expect saved(party, party.hal) == (inked(108, 144), true)

    // Pressing it again isn't a choice of the laptop's squares, as "I'm done" is.
    if count > 0 {
      start_guessing(laptop)
      expect party.board(party.ann).phase is :drawing and says(laptop, not_started)
      laptop.click("I'm done")
      wait(1s)
    }

    start_guessing(laptop)
    expect seen_by(party, party.ann, party.hal)
      == if count > 0 { inked(0, count) } else { inked(108, 144) }
  })
}

test "another artist's outage doesn't hold up the guessing, and they're told what was lost" {
  play(() => {
    party = dealt()
    (hal, ann) = (party.open(party.hal), party.open(party.ann))
    make_waits_exact()
    ink(ann, 0, 3, pause: 1s)
    ann.set_network(:offline)
    ink(ann, 3, 7, pause: 1s)
    if each(false, true) { ann.click("I'm done") }
    start_guessing(hal)
    expect seen_by(party, party.bo, party.ann) == inked(0, 3)
    wait(each(3s, 45s, 5m))
    ann.set_network(:ok)
    lost = "The game has moved on, so that change to your icon wasn't saved."
    expect becomes_true(10s, () => says(ann, lost))
  })
}

test "on any network, the host is judged on their grid, or is told that the guessing didn't start" {
  set_time_limit(2m)
  play(() => {
    party = waiting_for_hal()
    (laptop, phone) = (party.open(party.hal), party.open_phone(party.hal))
    make_waits_exact()
    seed = each(0..networks.size * 2)
    var rng = random.new(u32(seed)), ticked = 1
    ink(laptop, 0, 1, pause: 1s)
    network = networks[seed % networks.size]
    laptop.set_network(network, optional: true)
    for _ in 0..=rng.below(4) {
      wait(pauses[rng.below(pauses.size)])
      _ = make_move(edit rng, laptop, edit ticked)
    }

    uses_phone = network is :offline and rng.chance(0.5)
    if uses_phone { ink(phone, 143, 144, pause: 1s) }
    shown = grid(laptop)
    start_guessing(laptop)
    delay = pauses[rng.below(pauses.size)]
    wait(delay)
    laptop.set_network(:ok)
    if not uses_phone and delay < 30s {
      expect becomes_true(30s, () => laptop.is_visible("Round 1: guess"))
    }

    wait(30s)
    if party.board(party.ann).phase is :guessing {
      expect seen_by(party, party.ann, party.hal) == shown and not says(laptop, "wasn't saved")
    } else {
      expect says(laptop, "The guessing hasn't started") and grid(laptop) == shown
    }
  })
}

// ## Undo

test "Undo and Redo start afresh from a picture that was changed on another device" {
  play(() => {
    party = dealt()
    (laptop, phone) = (party.open(party.ann), party.open_phone(party.ann))
    ink(laptop, 0, 1)
    expect_all_show([laptop, phone], inked(0, 1))
    ink(phone, 1, 6)
    expect_all_show([laptop, phone], inked(0, 6))
    expect laptop.is_disabled("Undo") and laptop.is_disabled("Redo")

    ink(laptop, 6, 7)
    expect_all_show([laptop, phone], inked(0, 7))
    laptop.click("Undo")
    expect_all_show([laptop, phone], inked(0, 6))
    expect laptop.is_disabled("Undo")
    laptop.click("Redo")
    expect_all_show([laptop, phone], inked(0, 7))
  })
}

test "Undo and Redo on a device that's been overtaken leave the other's work alone" {
  play(() => {
    party = dealt()
    (laptop, phone) = (party.open(party.ann), party.open_phone(party.ann))
    laptop.set_network(:offline)
    ink(laptop, 0, 3)
    hand_in_36(phone)
    laptop.set_network(:ok)
    expect becomes_true(10s, () => says(laptop, overtaken_warning))
    wait(1s)
    for (button, count) in [("Undo", 2), ("Undo", 1), ("Redo", 2)] {
      laptop.click(button)
      wait(10s)
      expect saved(party, party.ann) == (inked(108, 144), true)
      expect grid(laptop) == inked(0, count) and says(laptop, overtaken_warning)
    }
  })
}

test "a stroke that's being held doesn't go on over another device's work, or undo it" {
  play(() => {
    party = dealt()
    laptop = party.open(party.ann)
    laptop.point_at("Your grid", 0.5, 0.5)
    laptop.pointer_down()
    wait(1s)
    party.ann.send(Server.drawing.save(party.code, 1, inked(0, 36), false))
    expect_all_show([laptop], inked(0, 36))
    laptop.point_at("Your grid", 1.5, 0.5)
    laptop.pointer_up()
    wait(1s)
    expect saved(party, party.ann).0 == inked(0, 36) and laptop.is_disabled("Undo")
  })
}

test "Undo and Redo go through just the changes that were made here since the other device's last" {
  set_time_limit(2m)
  play(() => {
    party = dealt()
    tabs = [party.open(party.ann), party.open_phone(party.ann)]
    make_waits_exact()
    var rng = random.new(u32(each(0..3))), holder = 0

    // The pictures that the device in her hand can go back and forth between.
    var steps: List<Picture> = [Picture.blank(12)], at = 0
    for square in 0..30 {
      tab = tabs[holder]
      tab.set_network(networks[rng.below(networks.size)], optional: true)
      if at > 0 and rng.chance(0.4) {
        tab.click("Undo")
        at -= 1
      } else if at + 1 < steps.size and rng.chance(0.6) {
        tab.click("Redo")
        at += 1
      } else {
        ink(tab, square, square + 1)
        steps = steps[..=at] + [flipped(steps[at], [square])]
        at += 1
      }

      wait([0s, 400ms, 1s][rng.below(3)])
      expect grid(tab) == steps[at]
      expect tab.is_enabled("Undo") == (at > 0) and tab.is_enabled("Redo") == (at + 1 < steps.size)

      if at > 0 and rng.chance(0.3) {
        tab.set_network(:ok)
        wait(15s)
        holder = 1 - holder
        (steps, at) = ([steps[at]], 0)
        expect tabs[holder].is_disabled("Undo") and tabs[holder].is_disabled("Redo")
      }
    }

    tabs[holder].set_network(:ok)
    wait(15s)
    expect_all_show(tabs, steps[at])
  })
}
