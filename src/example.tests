// README.md's first game, step by step. If this has to change, so does that.
import test_tabs { BrowserTab, css, open_tab }
import server/scenarios { wait }
import ./account { join_by_form }
import ./main { play }
import ./party { tick }

// Lets the other window catch up too.
fn press(tab: BrowserTab, button: Str) {
  tab.click(button)
  wait(1s)
}

fn text_of(tab: BrowserTab, selector: Str) -> Text { tab.texts(css(selector)).join("") }

test "the README's first game plays as it's written" with scenarios, test_tabs {
  play(() => {
    (hal, ann) = (open_tab("/"), open_tab("/", browser: "private"))
    join_by_form(hal, "Hal")
    join_by_form(ann, "Ann")

    hal.click("Host a game")
    hal.type("Name of the game", "Friday")
    hal.type(css("textarea"), "kite, owl, key, sun, anchor, bell, crown, duck")
    hal.type(css("select"), "Quick: 12 → 10 → 8")
    hal.type(css("[type=number]"), "1")
    hal.click("Create the game")
    ann.type("Game code", text_of(hal, ".code"))
    press(ann, "Join the game")
    press(hal, "Deal the words")

    (hals_word, anns_word) = (text_of(hal, ".word"), text_of(ann, ".word"))
    for tab in [hal, ann] {
      for column in 0..3 { tick(tab, column, 0) }
      press(tab, "I'm done")
    }

    press(hal, "Start the guessing")
    mistake = copy hal.texts(css(".labels button")).first_where(label => label != anns_word)
      else panic("it has four labels")
    press(ann, hals_word)
    press(hal, mistake)
    press(hal, "End the round")

    for _ in [10, 8] {
      press(hal, "I'm done")
      press(hal, "Start the guessing")
      press(ann, hals_word)
      press(hal, "End the round")
    }

    for tab in [hal, ann] {
      expect tab.texts(css(".mistakes tbody tr")) == [
        "{hals_word} by Hal Readable at 8 1 of 1 right 1 of 1 right 1 of 1 right",
        "{anns_word} by Ann Out at 12 × 12 0 of 1 right 1 said {mistake}",
      ]

      expect tab.texts(css(".scores tbody tr")) == ["1 Hal 3 0 9", "2 Ann 0 3 3"]
    }
  })
}
