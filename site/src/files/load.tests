import ../rules/fixtures { ana, ask, costa, day, maria, office_with, rui, silva }
import ../rules/person { HouseholdId, Income, Person, PersonId, Reais }
import ../rules/request { Ask, Kind }
import ../rules/slip { Slip }
import ./requests { Fate }
import ./sheet { Mistake }

const today = day("2026-12-01")
const family_heading = "household,person,name,born,income,responsible\n"
const request_heading = "date,household,kind,person,other_household,income,name,born\n"

fn loading(texts: [Str]) -> Outcome {
  all(texts.map(text => Upload { name: "a.csv", text }), office_with([]), day("2026-02-01"), today)
}

fn problems_in(text: Str) -> List<(Int?, Mistake)> {
  outcome = loading([text])
  expect outcome.office is none
  outcome.reports[0].problems.map(problem => (problem.line, problem.mistake))
}

test "files are recognized by their headings, and loaded in an order that works" {
  office = loading([
    "data;família;tipo;pessoa;outra família\n10/03/2026;A;Saída;1;B\n",
    "band,up_to,eligible\nLow,300,yes\n",
    "{family_heading}A,1,Eva,1990-01-01,100,yes\n",
  ]).office else panic("they're all good")

  expect office.households.keys() == [HouseholdId("A"), HouseholdId("B")]
  expect office.registry.history.opened == day("2026-02-01")
    and office.bands.sets[0].list[0].up_to == 300
  expect office.open.map(request => request.ask.kind()) == [:move_out]
}

test "every mistake in the families is reported, with its line" {
  expect problems_in("""
    {family_heading}A,1,Eva,1990-01-01,100,yes
    B,1,Eva,1990-01-01,100,yes
    A,2,Ivo,1990-01-01,100,yes
    C,3,Lia,2010-02-02,0,yes
    C,4,Noa,2026-02-02,0,
    C,5,Rui,1990-01-01,,
    C,6,Téo,1990-02-30,0,
    """)
    == [
      (3, :listed_twice("1")),
      (4, :second_responsible("A")),
      (5, :too_young("Lia")),
      (6, :born_later("Noa")),
      (7, :blank(:income)),
      (8, :unreadable(:born, "1990-02-30")),
    ]
}

test "families can't be loaded with children who have nobody" {
  expect problems_in("{family_heading}A,1,Eva,1990-01-01,0,\nA,2,Lia,2020-01-01,0,\n")
    == [(2, :unattended("A"))]
}

test "every mistake in the requests is reported, with its line" {
  expect problems_in("""
    {request_heading}2026-03-01,silva,wedding,ana,,,,
    2026-03-01,silva,move_out,ana,,,,
    2026-03-01,silva,move_out,ana,silva,,,
    2025-03-01,silva,income,ana,,5,,
    2026-03-01,typo,income,ana,,5,,
    """)
    == [
      (2, :unreadable(:kind, "wedding")),
      (3, :blank(:other_household)),
      (4, :same_household),
      (5, :refused(:before_opening)),
      (6, :refused(:unknown_household)),
    ]
}

test "a file that can't be used at all says why" {
  expect problems_in("hello\nworld\n") == [(none, :unknown_file)]
  expect problems_in("") == [(none, :unknown_file)]
  expect problems_in(family_heading) == [(none, :no_rows)]
  expect problems_in("band,up_to,eligible\nA,1,no\nB,2,yes\n")
    == [(none, :bad_bands(:gap_in_eligibility))]
  expect problems_in("band,up_to\nA,1\n") == [(2, :blank(:eligible))]
}

test "loading the same requests twice files them once, and each fills its slip again" {
  text = """
    {request_heading}2026-03-01,silva,birth,x,,,Lia,
    2026-03-01,silva,newcomer,y,,50,Ivo,1990-01-01
    2026-03-01,silva,move_out,ana,costa,,,
    2026-03-01,costa,move_in,ana,silva,,,
    2026-03-01,silva,income,maria,,5,,
    2026-03-01,silva,responsible,y,,,,
    2026-03-01,silva,exit,maria,,,,
    """
  outcome = loading([text, text])
  expect outcome.reports.map(report => report.fates)
    == [List.filled(7, Fate.added), List.filled(7, Fate.skipped(:filed))]
  open = outcome.office?.open else []
  expect open.map(request => request.ask.kind()) == Kind.all
  for filed in open { expect Slip.of(filed.ask).ask() == filed.ask }
}

test "a household is new if the new families lack it, even though the old ones had it" {
  outcome = loading([
    "{family_heading}A,1,Eva,1990-01-01,100,yes\n",
    "{request_heading}2026-03-01,A,move_out,1,costa,,,\n",
  ])
  expect outcome.new_households == ["costa"]
}

const every_kind = """
  date,household,kind,person,other_household,income,name,born,note
  2026-03-01,silva,birth,x,,,Lia,,At home
  2026-03-02,costa,newcomer,y,,1518.50,Ivo,1990-02-01,
  2026-03-03,silva,move_out,ana,costa,,,,
  2026-03-04,costa,move_in,ana,silva,,,,
  2026-03-05,silva,income,maria,,5.25,,,
  2026-03-06,costa,responsible,y,,,,,
  2026-03-07,silva,exit,maria,,,,,
  """

const every_kind_in_portuguese = """
  Data;Família;Tipo;Pessoa;Outra família;Renda;Nome;Nascimento;Observação
  01/03/2026;silva;Nascimento;x;;;Lia;;At home
  02/03/2026;costa;Inclusão;y;;1.518,50;Ivo;01/02/1990;
  03/03/2026;silva;Saída;ana;costa;;;;
  04/03/2026;costa;Entrada;ana;silva;;;;
  05/03/2026;silva;Renda;maria;;5,25;;;
  06/03/2026;costa;Responsável;y;;;;;
  07/03/2026;silva;Exclusão;maria;;;;;
  """

test "each kind of row files just what it says, in either language" {
  lia = Person { name: "Lia", born: day("2026-03-01"), income: 0, home: silva }
  ivo = Person { name: "Ivo", born: day("1990-02-01"), income: 1518.50, home: costa }
  for text in [every_kind, every_kind_in_portuguese] {
    open = loading([text]).office?.open else []
    expect open.map(request => request.ask) == [
      Ask { ..ask("2026-03-01", silva, :enter(PersonId("x"), lia)), note: "At home" },
      ask("2026-03-02", costa, :enter(PersonId("y"), ivo)),
      ask("2026-03-03", silva, :move(ana, silva, costa)),
      ask("2026-03-04", costa, :move(ana, silva, costa)),
      ask("2026-03-05", silva, :income(maria, 5.25)),
      ask("2026-03-06", costa, :responsible(PersonId("y"), costa)),
      ask("2026-03-07", silva, :exit(maria, silva)),
    ]
  }
}

test "loading requests changes neither the registry nor the bands" {
  office = loading([every_kind]).office else panic("the file is good")
  expect office.registry == office_with([]).registry and office.bands == office_with([]).bands
}

test "a second file of families or bands is refused, and doesn't replace the first" {
  for text in ["{family_heading}A,1,Eva,1990-01-01,100,yes\n", "band,up_to,eligible\nA,1,yes\n"] {
    outcome = loading([text, text])
    expect outcome.office is none
    expect outcome.reports.map(report => report.problems.map(it => it.mistake))
      == [[], [:second_file]]
  }
}

test "a row is refused if its request would leave out something that it says" {
  for row in [
    "2026-03-10,silva,birth,x,,,Lia,2026-01-20",
    "2026-03-10,silva,birth,x,,300,Lia,",
    "2026-03-10,costa,move_in,ana,silva,2000,,",
    "2026-03-10,silva,exit,ana,costa,,,",
  ] {
    expect loading(["{request_heading}{row}\n"]).office is none
  }
}

test "a row may repeat what its request says anyway, and describe its person" {
  for row in [
    "2026-03-10,silva,birth,x,,0,Lia,2026-03-10",
    "2026-03-10,costa,move_in,ana,silva,,Ana,2005-02-01",
  ] {
    expect loading(["{request_heading}{row}\n"]).office?.open.size == 1
  }
}

// The form gives a new household the next free code, which a file's author may have used too.
test "a file's new household isn't merged into another that has its code" {
  var office = office_with([])
  lima = Text(office.add_household("Lima"))

  // Costa has no name but its code, so no name can disagree with it.
  rows: List<(Text, Bool)> = [("{lima},Melo", false), ("{lima},LIMA", true), ("costa,Melo", true)]
  for (cells, loads) in rows {
    text = "household,household_name,date,kind,person,name\n{cells},2026-03-10,birth,x,Lia\n"
    outcome = all([Upload { name: "a.csv", text }], office, day("2026-02-01"), today)
    expect (outcome.office is not none) == loads
  }
}

// Any cell may be given or left blank. Those that only describe a known person aren't varied.
test "two rows that differ in a figure or a household never load as the same request" (
  kind: Kind,
  is_given: (Bool, Bool, Bool),
) {
  varied = each(0..3)
  if varied == 2 and not kind.enters() { return }
  [one, other] = [["costa", "0", "2026-03-10"], ["new", "50", "2026-01-20"]].map(values => {
    var cells: List<Text> = [
      if is_given.0 { "costa" } else { "" },
      if is_given.1 { "0" } else { "" },
      if is_given.2 { "2026-03-10" } else { "" },
    ]
    cells[varied] = values[varied]
    row = "2026-03-10,silva,{kind.name},x,{cells[0]},{cells[1]},Lia,{cells[2]}"
    loading(["{request_heading}{row}\n"]).office
  }) else panic("there are two rows")

  expect one is none or one != other
}

type Surname = silva | melo | dias

test "the rows for one code load just when they agree on its household's name" (
  first: Surname,
  second: Surname,
) {
  families = """
    household,household_name,person,name,born,income
    A,{first.name},1,Eva,1990-01-01,0
    A,,2,Ivo,1990-01-01,0
    A,{second.name},3,Rui,1990-01-01,0
    """
  requests = """
    date,household,household_name,kind,person,name
    2026-03-10,A,{first.name},birth,1,Eva
    2026-03-10,A,,birth,2,Ivo
    2026-03-10,A,{second.name},birth,3,Rui
    """
  for text in [families, requests] {
    expect (loading([text]).office is not none) == (first == second)
  }
}

// Costa is known from the start, but only by its code.
type Code = costa | first_new | second_new

// Half of a move between this household and Silva. There are so few that many rows are repeats.
data Half { code: Code, is_its_own: Bool, name: Surname? }

test "however rows are split into files, a household keeps the first name that one gives it" (
  files: List<(Half, Half)>,
) {
  var office = office_with([]), names = Map<Text, Text>()
  for (one, other) in files {
    var text = "date,kind,person,household,other_household,household_name"
    var given = copy names, is_agreed = true
    for half in [one, other] {
      code = half.code.name
      if not half.is_its_own {
        text += "\n2026-03-10,move_out,ana,silva,{code},"
        continue
      }

      text += "\n2026-03-10,move_in,ana,{code},silva,{half.name?.name else ""}"
      if half.name is some(it) and given.get_or_insert(code, it.name) != it.name {
        is_agreed = false
      }
    }

    loaded = all([Upload { name: "a.csv", text }], office, day("2026-02-01"), today).office
    expect (loaded is not none) == is_agreed
    office = loaded else continue
    names = given
    for id, name in office.households { expect name == (names.get(Text(id)) else Text(id)) }
  }
}

test "a space that can't be seen doesn't make a code someone else's" {
  space = each("\u{a0}", "\u{202f}", "\u{feff}")
  expect problems_in("{family_heading}A,1,Eva,1990-01-01,0,\nB,1{space},Eva,1990-01-01,0,\n")
    == [(3, :listed_twice("1"))]
}

test "a child whose year of birth is mistyped isn't loaded as an adult" {
  expect loading(["{family_heading}A,1,Lia,28/11/0019,0,\n"]).office is none
  expect loading(["{request_heading}2026-03-10,new,newcomer,x,,0,Lia,1019-11-28\n"]).office is none
}

test "someone is loaded just when a living person could have their birthday" {
  year = each(0, 19, 219, 1019, 1895, 1896, 1950, 2026, 2027, 9999)
  born = "{year.zero_pad(4)}-02-01"
  for text in [
    "{family_heading}A,1,Eva,1990-01-01,0,yes\nA,2,Lia,{born},0,\n",
    "{request_heading}2026-02-01,silva,newcomer,x,,0,Lia,{born}\n",
  ] {
    expect (loading([text]).office is not none) == (1896 <= year <= 2026)
  }
}

type Deed = approve | send_back | hold | correct | add_note | file_by_form
type Amount = Int where 0 <= it < 3

fn income_row(is_ana: Bool, amount: Amount) -> Ask {
  income = Income.of(Reais.units(amount * 100)) else panic("it's small")
  if is_ana {
    ask("2026-03-01", silva, :income(ana, income))
  } else {
    ask("2026-03-01", costa, :income(rui, income))
  }
}

// Its rows are some of those that `income_row` gives, so a correction may land on another of them.
const incomes = """
  date,household,kind,person,income,note
  2026-03-01,silva,income,ana,0,By post
  2026-03-01,silva,income,ana,1,By post
  2026-03-01,costa,income,rui,0,By post
  """

fn carry_out(edit office: Office, deed: Deed, pick: u8, other: Ask) {
  if deed == :file_by_form {
    _ = office.file(other)
    return
  }

  if office.open.is_empty() { return }
  seen = copy office.open[Int(pick) % office.open.size]
  bundle = office.bundles().first_where(it => it.has(seen)) else panic("it's in a bundle")
  match deed {
    :approve => office.approve(bundle, today)
    :send_back => office.send_back([seen], "Unsigned", today)
    :hold => office.hold(bundle, [:income], today)
    :correct => office.correct(seen, other)
    else => office.correct(seen, Ask { ..seen.ask, note: "Checked" })
  }
}

test "whatever the clerk has done since, loading a file again adds nothing" (
  steps: List<(Deed, u8, Bool, Amount)>,
) {
  var office = loading([incomes]).office else panic("the file is good")
  for (deed, pick, is_ana, amount) in steps {
    carry_out(edit office, deed, pick, income_row(is_ana, amount)) catch _ { continue }
    expect all([Upload { name: "a.csv", text: incomes }], office, day("2026-02-01"), today).office
      == office
  }
}

test "a row counts as filed before corrected, and as corrected before returned" (refiles: Bool) {
  // Each story is about Ana's first row. A correction or a form asks for the amount beside it.
  stories: List<(List<(Deed, Amount)>, Fate)> = [
    ([(:correct, 1), (:correct, 2)], :skipped(:corrected)),
    ([(:correct, 1), (:send_back, 0)], :skipped(:corrected)),
    ([(:correct, 1), (:correct, 0)], :skipped(:filed)),
    ([(:correct, 1), (:approve, 0), (:file_by_form, 0)], :skipped(:filed)),
    ([(:correct, 1), (:approve, 0), (:file_by_form, 0), (:send_back, 0)], :skipped(:corrected)),
    ([(:send_back, 0), (:file_by_form, 0)], :skipped(:filed)),
    ([(:send_back, 0), (:file_by_form, 0), (:approve, 0)], :skipped(:filed)),
    ([(:approve, 0), (:file_by_form, 0), (:send_back, 0)], :skipped(:filed)),
    ([(:add_note, 0), (:send_back, 0)], if refiles { :refiled } else { :skipped(:returned) }),
  ]
  text = "date,household,kind,person,income,note\n2026-03-01,silva,income,ana,0,By post"
  for (steps, fate) in stories {
    var office = office_with([income_row(true, 0)])
    for (deed, amount) in steps { carry_out(edit office, deed, 0, income_row(true, amount)) }

    outcome = all(
      [Upload { name: "a.csv", text }],
      office,
      day("2026-02-01"),
      today,
      refiles_returned: refiles,
    )
    expect outcome.reports[0].fates == [fate]
    expect outcome.office?.open.size == office.open.size + if fate == :refiled { 1 } else { 0 }
  }
}

test "every set that's wrong is reported, and so is every row" {
  heading = "from,band,up_to,eligible\n"
  expect problems_in("{heading},A,1,no\n2027-01-01,A,1,yes\n,B,2,yes\n01/01/2027,B,1,yes\n")
    == [(none, :bad_bands(:gap_in_eligibility)), (none, :bad_set(day("2027-01-01"), :same_limit))]
  expect problems_in("{heading}2027-02-29,A,1,yes\n2027-01-01,,,\n")
    == [(2, :unreadable(:from, "2027-02-29")), (3, :blank(:eligible))]
}

test "requests that are loaded with bands don't count in who gains or loses" {
  outcome = loading([
    "{request_heading}2026-03-01,costa,income,rui,,230,,\n",
    "band,up_to,eligible\nPoor,250,yes\n",
  ])
  expect outcome.impact.map(it => it.keys()) == some([silva])
}
