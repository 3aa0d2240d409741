import server/scenarios { anonymous }
import ./account { joined }
import ./main { play }

test "a game needs a host who is signed in, and 4 to 200 short words" with scenarios {
  play(() => {
    hal = joined("Hal")
    setup = Setup { title: "Friday", words: "kite, owl, key, sun" }
    expect hal.send(Server.hosting.create(setup)).size == 6
    expect anonymous().send(Server.hosting.create(setup)) fails e and e.kind is :signed_out

    too_many = List.filled_by(201, i => "word {i}").join(",")
    for words in [Text("kite, owl, key, OWL"), too_many] {
      expect hal.send(Server.hosting.create(Setup { ..setup, words })) fails e
        and e.message == "Enter 4 to 200 different words."
    }

    too_long = Setup { ..setup, words: "kite, owl, key, {"o".repeat(31)}" }
    expect hal.send(Server.hosting.create(too_long)) fails e
      and e.message == "Keep each word to 30 characters."
  })
}
