// A chance deal is never a case, the puzzle on the screen or one that's been begun, in any seating.
// A test that begins all the puzzles but one makes chance show what it counts as new.
import test_tabs { BrowserTab, css, open_tab, role }
import ./deals { Deal, Deck }
import ./playing { choice, click_cells, lynx_switch, puzzle_named, store_records, tile_of }
import ./record { Record }

with test_tabs

// What makes two puzzles the same: the deck, the true deal, and which facts are told to anyone.
data Identity { deck: Deck, truth: Deal, facts: List<Fact> }

fn facts_told(setup: Setup) -> List<Fact> {
  told = setup.briefing
  Fact.all.filter(fact => told.hare == fact or told.fox == fact or told.lynx == fact)
}

fn identity(puzzle: Puzzle) -> Identity {
  Identity { deck: puzzle.setup.deck, truth: puzzle.truth, facts: facts_told(puzzle.setup) }
}

// The links to each puzzle of this length that the dealer has, unless it's the same as a case.
fn seatings_by_puzzle(length: Length, has_lynx: Bool) -> Map<Identity, List<Text>> {
  var found = Map<Identity, List<Text>>()
  _ = surprise(length, has_lynx, 0, listing => {
    found.get_or_insert(identity(listing.puzzle), []).push(links.name_of(listing))
    false
  })

  for case in cases.all { _ = found.swap_remove(identity(case.puzzle)) }
  found
}

// Saves a record for one drawn seating of each puzzle.
fn begin_all_but(tab: BrowserTab, seatings: Map<Identity, List<Text>>, spared: Identity) {
  var rng = random.new(1), begun = List<Text>()
  for puzzle, names in seatings {
    if puzzle != spared { begun.push(names[rng.below(names.size)]) }
  }

  store_records(tab, begun, Record {})
}

// Returns the link that's dealt, or none if the page says that there's none left.
fn take_a_chance(tab: BrowserTab, length: Length, has_lynx: Bool) -> Text? {
  tab.click("New deal")
  if tab.is_checked(lynx_switch) != has_lynx { tab.click(lynx_switch) }
  tab.click("{length.title} {length.rounds}")
  if tab.count(css("dialog")) == 0 { return copy tab.address().cut('=').1 }
  expect tab.has_text(css("dialog"), "There are no new {length.name} puzzles")
  tab.click("Close")
  none
}

test "chance deals the one puzzle that's new, in each of its seatings, until it's on the screen" {
  set_time_limit(300s)
  (length, has_lynx) =
    each((Length.short, false), (Length.medium, false), (Length.long, false), (Length.long, true))

  seatings = seatings_by_puzzle(length, has_lynx)
  var rng = random.new(Int(length))
  spared = seatings.keys()[rng.below(seatings.size)]
  names = seatings.get(spared) else panic("it was just drawn")
  expect names.size == (if has_lynx { 6 } else { 2 })

  tab = open_tab("/")
  begin_all_but(tab, seatings, spared)
  var dealt = Set<Text>()
  for _ in 0..60 {
    name = take_a_chance(tab, length, has_lynx) else panic("a new puzzle wasn't dealt")
    expect names.has(name)
    if not dealt.has(name) { expect take_a_chance(tab, length, has_lynx) is none }
    dealt.add(name)
    if dealt.size == names.size { break }
    tab.back()
  }

  expect dealt.size == names.size
}

test "one cross keeps all six seatings of a puzzle with Lynx from being dealt, and so does a case" {
  set_time_limit(300s)
  name = "sum.product.score.anything.1.4.3"
  (begun, seatings) = (identity(puzzle_named(name)), seatings_by_puzzle(:long, true))
  expect seatings.get(begun) is some(names) and names.has("score.sum.product.anything.1.4.3")

  // No seating of case 15 is given a record.
  expect not seatings.has(identity(puzzle_named("multiple.sum.lower.hare_no_higher.1.7.7")))

  tab = open_tab("/?case={name}")
  begin_all_but(tab, seatings, begun)
  click_cells(tab, ["1 & 1"])
  tab.visit("/")
  expect take_a_chance(tab, :long, true) is none
}

test "opening a puzzle doesn't begin it, but a cross does, even if it's undone" {
  set_time_limit(120s)
  names = ["sum.product.hare_no_higher.1.9.4", "product.sum.hare_no_higher.1.9.4"]
  seatings = seatings_by_puzzle(:long, false)
  expect seatings.size == 39

  tab = open_tab("/?case=the-tell")
  begin_all_but(tab, seatings, identity(puzzle_named(names[0])))
  for _ in 0..2 {
    expect take_a_chance(tab, :long, false) is some(name) and names.has(name)
    tab.back()
  }

  tab.visit("/?case={names[0]}")
  click_cells(tab, ["1 & 1"])
  tab.click("Undo")
  expect tab.count(css(".cell.crossed")) == 0
  tab.visit("/?case=the-tell")
  tab.click("New deal")
  tab.click("Long 5 rounds or more")
  expect tab.is_visible("There are no new long puzzles left to deal you. Well done!")
}

test "a check with no crosses begins a puzzle too, though its tile looks untouched" {
  set_time_limit(120s)
  name = "sum.product.hare_no_higher.1.9.4"
  tab = open_tab("/?case={name}")
  begin_all_but(tab, seatings_by_puzzle(:long, false), identity(puzzle_named(name)))
  tab.click("Next round")
  tab.visit("/?case=the-tell")
  expect take_a_chance(tab, :long, false) is none

  tab.click("New deal")
  tab.type(choice(1), "sum")
  tab.type("Highest card", "9")
  tab.type("House rule", "Hare’s card is never the higher")
  expect tab.count(css(tile_of(name))) == 1 and tab.count(css(".tile .line")) == 0
}

test "a chance deal has the length that was asked for, and its address brings it back" {
  tab = open_tab("/")
  tab.click("New deal")
  tab.click("Long 5 rounds or more")
  expect tab.is_visible("A fresh deal") and not tab.is_visible(role(:dialog))
  expect tab.count(css(".rounds li")) >= 5

  friend = open_tab(tab.address(), browser: "friend")
  expect friend.texts(css(".pad")) == tab.texts(css(".pad"))
  expect friend.texts(css(".seat")) == tab.texts(css(".seat"))
}

test "the switch starts off, and decides whether a chance deal has Lynx" {
  tab = open_tab("/")
  tab.click("New deal")
  expect not tab.is_checked(lynx_switch) and tab.count(css(".choices select")) == 5
  tab.click(lynx_switch)
  tab.click("Long 5 rounds or more")
  expect tab.is_visible("A fresh deal") and tab.count(css(".seat")) == 3
  expect tab.count(css(".rounds li")) >= 5

  tab.click("New deal")
  tab.click(lynx_switch)
  tab.click("Short 2 rounds")
  expect tab.count(css(".seat")) == 2 and tab.count(css(".rounds li")) == 2
}

test "a chance deal is never one that has been begun, and the page says when none is left" {
  set_time_limit(180s)
  var names = List<Text>()
  _ = surprise(:long, false, 0, listing => {
    names.push(links.name_of(listing))
    false
  })

  tab = open_tab("/")
  store_records(tab, names, Record {})
  tab.reload()
  tab.click("New deal")
  tab.click("Long 5 rounds or more")
  expect tab.is_visible("There are no new long puzzles left to deal you. Well done!")

  // There are still some with Lynx.
  tab.click(lynx_switch)
  expect not tab.has_text(role(:dialog), "Well done!")
  tab.click("Long 5 rounds or more")
  expect tab.is_visible("A fresh deal")
}

// The cases with five rounds or more and no Lynx, with Hare's and Fox's facts swapped.
const long_cases_reseated: List<Text> = [
  "sum.last_digit.hare_no_higher.2.6.9", "score.product.anything.1.6.5",
  "sum.multiple.hare_no_higher.1.9.6", "product.sum.hare_no_higher.1.9.8",
]

test "chance has 39 long deals for two, none of them a case or an earlier one in other seats" {
  set_time_limit(300s)
  tab = open_tab("/")
  var dealt = List<Text>()
  for count in 0..39 {
    if count == 20 { tab.reload() }
    tab.click("New deal")
    tab.click("Long 5 rounds or more")
    name = copy tab.address().cut('=').1 else panic("the address names no puzzle")
    parts = name.split('.').list()
    swapped = ([parts[1], parts[0]] + parts[2..]).join(".")
    expect tab.is_visible("A fresh deal") and not long_cases_reseated.has(name)
    expect not dealt.has(name) and not dealt.has(swapped)
    dealt.push(name)
    tab.press_in(css(".cell[tabindex='0']"), "space")
  }

  tab.click("New deal")
  tab.click("Long 5 rounds or more")
  expect tab.is_visible("There are no new long puzzles left to deal you. Well done!")
}

test "a surprise has the length that was asked for, and isn't one that's unwanted" {
  has_lynx = each(false, true)
  for seed in 0..5 {
    for (length, fewest, most) in [
      (Length.short, 2, 2),
      (Length.medium, 3, 4),
      (Length.long, 5, if has_lynx { 11 } else { 9 }),
    ] {
      first = surprise(length, has_lynx, seed, _ => true)?.puzzle else panic("there's no puzzle")
      second = surprise(length, has_lynx, seed, listing => listing.puzzle != first)?.puzzle
        else panic("there's only one")
      expect fewest <= first.rounds.size <= most
        and fewest <= second.rounds.size <= most
        and second != first
      for puzzle in [first, second] {
        expect puzzle.setup.briefing.has_lynx() == has_lynx and puzzle.setup.deck.deals().size >= 10
      }
    }
  }
}

// Chance relies on this to know a puzzle's links in its other seatings.
test "every table that chance deals from has the same list in each of its seatings" {
  set_time_limit(180s)
  var lists = Map<(Deck, List<Fact>), List<(Deal, Size)>>()
  for setup in setups(false) + setups(true) {
    listed = dealer.puzzles(setup).map(puzzle => (puzzle.truth, puzzle.round_count()))
    expect lists.get_or_insert((setup.deck, facts_told(setup)), listed) == listed
  }
}

// These counts come from a separate program, which passes over no table.
test "a surprise can be any puzzle of its length" {
  set_time_limit(180s)
  for (has_lynx, counts) in [(false, [1772, 876, 86]), (true, [10950, 8982, 2628])] {
    for at, length in Length.all {
      var offered = 0
      _ = surprise(length, has_lynx, at, _ => {
        offered += 1
        false
      })

      expect offered == counts[at]
    }
  }
}
