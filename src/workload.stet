// Chooses who joins a round's panels: by chance, but with the work shared out.
import ./hands

// How many judges one icon's panel wants, and the ids of the players who could join it.
pub data Vacancy { wanted: Size, fresh: List<Text> } where wanted <= fresh.size

// Returns who joins each panel. `owed` has a player's id once for each icon that they have to judge
// already, and `secret` has to be random.
//
// Taking the least busy for one panel after another wouldn't do, since the last icon's artist may
// be the one who is short of work. So this draws lots, and then hands icons on until none is left
// with someone who has two more than a player who could take it. That evens out round 1, where
// everyone is fresh to every icon but their own: whoever has two more than you has one that you
// could take.
pub fn fill(vacancies: [Vacancy], owed: [Text], secret: [u8]) -> List<List<Text>> {
  claim result.size == vacancies.size
  claim every at in 0..vacancies.size {
    result[at].size == vacancies[at].wanted and result[at].all(id => vacancies[at].fresh.has(id))
  }

  lots =
    List.filled_by(vacancies.size, at => hands.shuffled(vacancies[at].fresh, secret, "panel {at}"))
  var panels = List.filled_by(
    vacancies.size,
    at => List.filled_by(vacancies[at].wanted, member => copy lots[at][member]),
  )

  // This ends, since each handover lowers the sum of the squares of the loads.
  while next_handover(lots, panels, owed) is some(handover) {
    panels[handover.panel][handover.member] = handover.to
  }

  panels
}

data Handover { panel: Int, member: Int, to: Text }

fn next_handover(lots: [List<Text>], panels: [List<Text>], owed: [Text]) -> Handover? {
  var loads = Map<Text, Int>()
  for id in owed { loads.get_or_insert(id, 0) += 1 }
  for members in panels {
    for id in members { loads.get_or_insert(id, 0) += 1 }
  }

  for panel, members in panels {
    passed_over = lots[panel].filter(id => not members.has(id))
    idlest = passed_over.min_by(id => load(loads, id)) else continue
    member = members.find_where(id => load(loads, id) >= load(loads, idlest) + 2) else continue
    return Handover { panel, member, to: idlest }
  }

  none
}

fn load(loads: Map<Text, Int>, id: Text) -> Int { loads.get(id) else 0 }
