import test_tabs { css, open_tab }
import ./clerk { give_income, load_requests, notices, stage }

with test_tabs

test "a daughter's move shows both households' income per person, before and after" {
  tab = open_tab("/")

  // Four people shared 980. Now three share Maria's 600, and Ana and the baby share Ana's 380.
  expect tab.texts(css(".figures")) == ["R$245.00 → R$200.00", "No members → R$190.00"]
  expect tab.texts(css(".effect .shift")) == ["Becomes eligible", "Becomes eligible"]
  expect tab.is_visible("On October 5, 2026: ○ as the registry stands, and ● with this bundle.")
}

test "the marks are drawn in the bands that the incomes fall in" {
  tab = open_tab("/")
  tab.click(css(".bundle-card", showing: "Ferreira"))
  expect tab.texts(css(".figures")) == ["R$162.50 → R$374.20"]
  expect tab.attribute(css(".track"), "aria-label") == "From Poverty to Low income"

  // Each of the four stretches is 25% wide. 162.50 is 49% of the way from 109 to 218, and 374.20 is
  // 26% of the way from 218 to 810.50.
  expect (tab.attribute(css(".mark.before"), "style") else "").contains("37.3%")
  expect (tab.attribute(css(".mark.after"), "style") else "").contains("56.6%")

  // Above the bands, Souza's 2,100 is 1 - 810.50 / 2100 of the way along the last stretch.
  tab.click(css(".bundle-card", showing: "Souza"))
  expect (tab.attribute(css(".effect:last-child .mark.before"), "style") else "").contains("90.4%")
}

test "the months show the birth counting before the move does" {
  tab = open_tab("/")
  expect tab.texts(css(".strip:first-child .month small"))
    == ["Jul 2026", "Aug 2026", "Sep 2026", "Oct 2026", "Nov 2026", "Dec 2026"]
  expect tab.texts(css(".strip:first-child .cell:last-child"))
    == ["R$245.00", "R$196.00", "R$196.00", "R$200.00", "R$200.00", "R$200.00"]
  expect tab.count(css(".strip:first-child .cell:not(:last-child).tone-sand-2")) == 6
  expect tab.count(css(".strip:last-child .cell.tone-green-1")) == 3
}

test "the lines take each person from where they were to where they'll be" {
  tab = open_tab("/")
  expect tab.texts(css(".home .name")) == [
    "Maria Silva", "Ana Silva", "Pedro Silva", "Lucas Silva",
    "Maria Silva", "Pedro Silva", "Lucas Silva",
    "Ana Silva", "Helena Silva",
  ]
  expect tab.texts(css(".home footer")) == [
    "R$980.00 ÷ 4 = R$245.00",
    "R$600.00 ÷ 3 = R$200.00",
    "No members",
    "R$380.00 ÷ 2 = R$190.00",
  ]
  expect tab.texts(css(".home li:has(.key) .name")) == ["Maria Silva", "Maria Silva", "Ana Silva"]

  // Ana is on row 2. The Silvas take up rows 0 to 5, so her new home has its heading on row 7.
  expect tab.attribute(css("path.moving:not(.loose)"), "d") == "M0 2.5 C50 2.5 50 8.5 100 8.5"
  expect tab.attribute(css("path.loose"), "d") == "M100 9.5 H70"
}

test "a changed income and a death are marked" {
  tab = open_tab("/")
  tab.click(css(".bundle-card", showing: "Ferreira"))
  expect tab.texts(css(".income.changed")) == ["R$1,621.00"]
  tab.click(css(".bundle-card", showing: "Almeida"))
  expect tab.texts(css(".home .age"))
    == ["78 years", "42 years", "13 years", "42 years", "13 years"]
  expect tab.texts(css(".home li:has(.badge)")) == ["Benedita Almeida 78 years Leaves R$1,621.00"]
}

test "the requests are listed by when they take effect, with a move's halves side by side" {
  tab = open_tab("/")
  expect tab.texts(css(".timeline time"))
    == ["Aug 14, 2026", "Oct 5, 2026", "Oct 5, 2026", "Oct 5, 2026"]
  expect tab.texts(css(".timeline strong")) == [
    "Helena Silva is born into Silva",
    "Ana Silva moves from Silva to Silva (Ana)",
    "Helena Silva moves from Silva to Silva (Ana)",
    "Ana Silva becomes responsible for Silva (Ana)",
  ]
  expect tab.texts(css(".timeline li:nth-child(3) .slip p")) == [
    "#12 Departure Filed by Silva for Oct 1, 2026",
    "#14 Arrival Filed by Silva (Ana) for Oct 5, 2026",
  ]
  expect tab.count(css(".timeline small")) == 2 and tab.count(css(".notice")) == 0
}

test "a blocked bundle says what's in its way" {
  tab = open_tab("/")
  for (household, notice) in [
    (
      "Oliveira",
      "From September 7, 2026, the children in Oliveira would have no responsible person.",
    ),
    (
      "Santos",
      "Pereira hasn’t confirmed Tiago Santos’s move. Both halves have to take effect together.",
    ),
    (
      "Nascimento",
      "Requests #27 and #28 give different answers for the same day. Correct or return one of them.",
    ),
  ] {
    tab.click(css(".bundle-card", showing: household))
    expect notices(tab) == [notice]
  }
}

// Ravi's move from Gomes to Teixeira is approved for 20 April, and this pension goes with him.
test "a household that would lose the transfer only after the bundle's day is said to lose it" {
  tab = open_tab("/")
  give_income(tab, "Gomes", "Ravi Gomes", "1621", "2026-03-01")
  expect tab.texts(css(".bundle-card[aria-current] .badge")) == ["−1 eligible"]
  expect tab.texts(css(".effect:last-child .shift"))
    == ["Same band", "Loses eligibility in Apr 2026"]
}

// The rows for both halves of a move on 10 December.
fn elaines_move(from: Str, to: Str) -> Text {
  "2026-12-10,{from},move_out,P35,,{to},,\n2026-12-10,{to},move_in,P35,,{from},,"
}

test "two moves on one day have the same effect, whichever was filed first" {
  (first, second) = (elaines_move("H13", "H12"), elaines_move("H12", "H14"))
  tab = open_tab("/")
  load_requests(tab, each([first, second], [second, first]), then_open: 29)
  expect stage(tab) == "Ready"
  expect tab.texts(css(".figures")).sorted()
    == ["R$200.00 → R$236.00", "R$207.50 → R$150.00", "R$810.50 → R$810.50"]
  expect tab.has_text(css(".effect", showing: "Ribeiro"), "Loses eligibility")

  moves: List<Text> = [
    "Elaine Cardoso moves from Cardoso to Araújo",
    "Elaine Cardoso moves from Araújo to Ribeiro",
  ]
  expect tab.texts(css(".timeline strong")) == moves
  tab.click("Approve all 4")
  expect tab.texts(css(".receipt .timeline strong")) == moves
}

test "three moves on one day go in the order of filing, and are blocked if that doesn't work" {
  is_last_first = each(false, true)
  moves = [elaines_move("H13", "H12"), elaines_move("H12", "H14"), elaines_move("H14", "H15")]
  tab = open_tab("/")
  load_requests(tab, if is_last_first { moves.reversed() } else { moves }, then_open: 29)
  if is_last_first {
    expect stage(tab) == "Blocked"
    expect notices(tab) == ["Ribeiro to Gomes", "Araújo to Ribeiro"].map(
      way => "“Elaine Cardoso moves from {way}” can’t happen on December 10, 2026, because they would be living in Cardoso then."
    )
  } else {
    expect stage(tab) == "Ready"
    expect tab.texts(css(".effect strong, .figures")) == [
      "Cardoso", "R$207.50 → R$150.00",
      "Araújo", "R$810.50 → R$810.50",
      "Ribeiro", "R$200.00 → R$200.00",
      "Gomes", "R$1,621.00 → R$1,000.50",
    ]
  }
}
