import ./fixtures { born, costa, day, new_home, silva, town }
import ./person { Person }
import ./roll { Change }

type Story = was_loaded | came_earlier | comes_later | has_moved | has_left | leaves_later

test "a newcomer's namesake is found however they came, unless they have left" (
  story: Story,
  has_same_birthday: Bool,
) {
  name = each("João Lima", "JOAO  LIMA", "Joa\u{303}o\u{a0}Lima", "João Lira")
  (first, second) = (PersonId("first"), PersonId("second"))
  joao = Person { ..born("1990-01-01", silva), name: "João Lima" }
  other = Person {
    ..born(if has_same_birthday { "1990-01-01" } else { "1990-01-02" }, new_home),
    name,
  }

  entry = on("2026-06-01", :enter(second, other))

  var start = town()
  if story is not :came_earlier | :comes_later { start.people[first] = joao }
  approved: List<Entry> = match story {
    :was_loaded => []
    :came_earlier => [on("2026-03-01", :enter(first, joao))]
    :comes_later => [on("2026-09-01", :enter(first, joao))]
    :has_moved => [on("2026-03-01", :move(first, silva, costa))]
    :has_left => [on("2026-06-01", :exit(first, silva))]
    :leaves_later => [on("2026-06-02", :exit(first, silva))]
  }

  found = of(entry, History { opened: day("2026-01-01"), start }.plus(approved + [entry]))
  if has_same_birthday and name != "João Lira" and story != :has_left {
    expect found == [Namesake { id: first, home: if story == :has_moved { costa } else { silva } }]
  } else {
    expect found == []
  }
}

fn on(date: Str, change: Change) -> Entry { Entry { date: day(date), change, requests: [] } }
