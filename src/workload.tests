import random

fn players(count: Int) -> List<Text> { List.filled_by(count, at => "player {at}") }

fn count_for(id: Text, panels: [List<Text>]) -> Int { panels.count(panel => panel.has(id)) }

// The first `icon_count` players have each drawn an icon.
fn first_panels(everyone: [Text], icon_count: Int, sizes: Int, secret: Str) -> List<List<Text>> {
  vacancies = everyone[..icon_count].map(artist => Vacancy {
    wanted: (everyone.size - 1) / sizes,
    fresh: everyone.filter(id => id != artist),
  })

  fill(vacancies, [], secret)
}

test "in round 1, nobody has two more icons to judge than anyone else, in a game of any size" {
  set_time_limit(2m)
  (sizes, everyone) = (each(3, 4, 5), players(each(4..=40)))
  for icon_count in 1..=everyone.size {
    panels = first_panels(everyone, icon_count, sizes, "{sizes} {everyone.size} {icon_count}")
    loads = everyone.map(id => count_for(id, panels)).sorted()
    expect loads.sum() == icon_count * ((everyone.size - 1) / sizes)
    expect loads[loads.size - 1] - loads[0] <= 1
    for at, panel in panels { expect not panel.has(everyone[at]) }
  }
}

test "nobody gets an icon that leaves them two more than someone who was passed over" (seed: u32) {
  var rng = random.new(seed)
  everyone = players(1 + rng.below(12))
  owed = List.filled_by(rng.below(20), _ => copy everyone[rng.below(everyone.size)])
  vacancies = List.filled_by(rng.below(8), _ => {
    fresh = everyone.filter(_ => rng.chance(0.6))
    Vacancy { wanted: rng.below(fresh.size + 1), fresh }
  })

  panels = fill(vacancies, owed, "{seed}")
  loads = Map.of(everyone, id => (copy id, count_for(id, panels) + owed.count(it => it == id)))
  for at, vacancy in vacancies {
    passed_over = vacancy.fresh.filter(id => not panels[at].has(id))
    expect passed_over.size == vacancy.fresh.size - vacancy.wanted
    for id in panels[at] {
      expect passed_over.all(other => loads[id] < loads[other] + 2)
    }
  }
}

test "the least busy are chosen" {
  owed: List<Text> = ["ann", "bo", "ann", "di"]
  vacancy = Vacancy { wanted: 3, fresh: ["ann", "bo", "cy", "di"] }
  expect fill([vacancy], owed, "{each(0..10)}")[0].sorted() == ["bo", "cy", "di"]
}

test "each fresh player is about as likely as any other to be on a panel" {
  everyone = players(7)
  panels = List.filled_by(600, run => copy first_panels(everyone, 7, 3, "{run}")[0])
  for id in everyone[1..] { expect 160 <= count_for(id, panels) <= 240 }
  expect Set.of(panels.map(panel => panel.sorted())).size == 15
}
