type Name = a | b | c | d | e

const today = Date { year: 2027, month: 3, day: 1 }

fn fund_of(name: Name) -> Fund { Fund.of(name.name.upper_ascii()) else panic("it's a letter") }

test "a circle is found just when some fund leads back to itself" (pairs: List<(Name, Name)>) {
  merged =
    Map.of(pairs, ((from, to)) => (fund_of(from), Merger { date: today, successor: fund_of(to) }))
  circling = merged.keys().filter(start => {
    var fund = copy start
    for _ in Name.all {
      fund = merged.get(fund)?.successor else return false
      if fund == start { return true }
    }

    false
  })

  match find_circle(merged) {
    some(circle) => expect not circle.is_empty() and circle.all(fund => circling.has(fund))
    none => expect circling.is_empty()
  }
}

test "a path follows mergers in any order of date, and stops at one that's still to come" {
  merged: Mergers = Map.of_pairs([
    (fund_of(:a), Merger { date: today, successor: "B" }),
    (fund_of(:b), Merger { date: Date { ..today, year: 2020 }, successor: "C" }),
    (fund_of(:c), Merger { date: Date { ..today, day: 2 }, successor: "D" }),
    (fund_of(:d), Merger { date: today, successor: "E" }),
  ])
  expect path(merged, "A", today) == ["A", "B", "C"]
  expect path(merged, "A", Date { ..today, day: 2 }) == ["A", "B", "C", "D", "E"]
  expect path(merged, "A", Date { ..today, month: 2 }) == ["A"]
  expect path(merged, "Z", today) == ["Z"]
}
