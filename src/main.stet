// Starts the server, which embeds the built page. Its settings are HOST, PORT, HOSTS, DATA,
// STET_BEHIND_PROXY, ADMIN_EMAIL, ADMIN_PASSWORD and those in mail_settings.stet.

import cores
import settings
import system
import server/backend
import server/built_page
import server/compression
import server/config
import server/earlier_pages
import server/http
import server/private_rows
import server/saved_state
import ./access
import ./another_word
import ./games
import ./guessing
import ./people
import ./privacy
import ./results
import ./rounds
import ./routes
import ./scores
import ./state { database }
import ./dealing
import ./drawing

// Only these functions can look inside a saved answer or guess.
claim never uses private_rows.read_as except [
  access.answer,
  access.undealt_words,
  access.own_guess,
  access.settled_picks,
  access.right_count,
  state.State.rules,
]

// A saved row could also be found out by comparing it with a made-up one, so only the deal,
// another word and a guess may make any.
claim never uses private_rows.Private.new except [
  dealing.add_icons,
  another_word.give,
  guessing.guess,
]

// privacy.stet proves that these keep a word from its judges, and says where that stops. Another
// would need a proof too.
claim never uses access.answer except [games.board, drawing.save, guessing.peek, another_word.give]

// Which words haven't been dealt says which have, so that's only for choosing one of them.
claim never uses access.undealt_words except [another_word.give]

// Only the table of mistakes and the scores get to see who picked what, so as to add it up.
claim never uses access.settled_picks except [results.story, scores.revealed]

// A count of right guesses is only for deciding fates, and no other mutation can pass it on.
claim never uses access.right_count except [rounds.decide_icons]

fn main() {
  system.private_file_modes()  // so that this machine's other users can't read what it saves
  host = settings.host("HOST") else "127.0.0.1"
  port = settings.port("PORT") else 8080
  routes.config().validate(host)  // so that a bad setting stops it before it upgrades the data
  var page = built_page.load()
  with saved_state.Store = database.open(state.store_options) {
    // After a deploy, a returning visitor then downloads only what has changed in the scripts.
    earlier_pages.remember(edit page, database.upload_folder().path)
    people.add_first_admin()

    // Up to four cores serve requests. They share what's provided above, and each has its own
    // copy of anything that's created inside this call (stet doc SERVICE.cores).
    cores.each(config.core_count(port), _ => {
      http.serve(
        host,
        port,
        routes.config(),
        routes.identify,
        backend.error_response,
        store: database.upkeep(),
        router => {
          routes.add(edit router)

          router.public_page("GET /*", page)
          router.health("/healthz", () => true)
        },
        order: compression.Gzipped(),
      )
    })
  }
}
