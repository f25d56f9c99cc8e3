// The page mustn't give away the answer or a later round, even to someone who reads its markup.
import test_tabs { BrowserTab, css, open_tab }
import ./playing {
  cell, click_cells, cross_out_round, finish_round, labels, model_of, set_table_with_lynx,
  store_records, tile_of,
}
import ./record { Record }

with test_tabs

// A test can't list an element's attributes, so these are the ones that could make a difference.
const attributes =
  "id class style title hidden disabled tabindex role href d transform fill opacity "
    + "aria-label aria-pressed aria-disabled aria-current aria-hidden data-tip data-deal data-lens "
    + "data-room"

// A line for each attribute of this element and of everything in it.
fn markup(tab: BrowserTab, selector: Str, names: [Str], place: Str = "") -> List<Text> {
  var lines: List<Text> = ["{place}"]
  lines += names.filter_map(
    name => tab.attribute(css(selector), name).map(value => "{place} {name}={value}")
  )

  children = tab.count(css("{selector} > *"))
  if children == 0 { return lines }

  // Each question takes time, so an attribute is only looked for where something has it.
  inside = names.filter(name => tab.count(css("{selector} [{name}]")) > 0)
  for at in 1..=children {
    lines += markup(tab, "{selector} > :nth-child({at})", inside, "{place}/{at}")
  }

  lines
}

// Leaves out the address, since two puzzles can't have the same one.
fn words(tab: BrowserTab) -> Text { "{tab.title()}\n{tab.screen().lines()[1..].join("\n")}" }

fn expect_alike(one: BrowserTab, other: BrowserTab) {
  expect words(one) == words(other)
  names = attributes.words().list()
  expect markup(one, "main", names) == markup(other, "main", names)
}

// Two puzzles at one table, with as many rounds, whose ears are alike for the first `shared`.
fn expect_twins(table_name: Str, places: (Int, Int), shared: Int) {
  names = ["{table_name}.{places.0}", "{table_name}.{places.1}"]
  tabs = names.map(name => open_tab("/?case={name}", browser: name))
  model = model_of(names[0])

  // This is the true deal in just one of the tabs.
  answer = model.left(model.round_count())[0].label()
  for done in 0..shared {
    expect words(tabs[0]) == words(tabs[1])
    for tab in tabs {
      click_cells(tab, [answer])
      tab.press("n")
    }

    expect_alike(tabs[0], tabs[1])
    for key in ["h", "l", "f", "e"] {
      for tab in tabs { tab.press(key) }
      expect words(tabs[0]) == words(tabs[1])
    }

    if done + 1 == shared { expect_alike(tabs[0], tabs[1]) }
    for tab in tabs {
      click_cells(tab, [answer])
      cross_out_round(tab, model, done)
      for key in ["f", "n"] { tab.press(key) }
      expect tab.texts(css(".rounds h3")) == ["Round {done + 2} of {model.round_count()}"]
    }
  }

  // Now the ears differ, which shows that a difference would be noticed.
  expect words(tabs[0]) != words(tabs[1])
  expect markup(tabs[0], ".rounds", ["class"]) != markup(tabs[1], ".rounds", ["class"])
}

test "two puzzles look just the same until their ears differ in the final round" {
  set_time_limit(300s)
  expect_twins("last_digit.sum.hare_no_higher.2.6", (7, 8), 4)
}

test "two puzzles look just the same until their ears differ in a middle round" {
  set_time_limit(300s)
  expect_twins("sum.multiple.hare_lower.1.6", (3, 6), 1)
}

test "two puzzles with Lynx look just the same until her ear differs" {
  set_time_limit(300s)
  expect_twins("sum.product.gap.hare_no_higher.1.4", (3, 4), 1)
}

test "two tiles look just the same until their puzzles' ears differ" {
  twins = [3, 4].map(place => "sum.product.gap.hare_no_higher.1.4.{place}")
  tab = open_tab("/")
  set_table_with_lynx(tab, ["sum", "product", "gap", "1", "4", "hare_no_higher"])
  tiles = twins.map(tile_of)
  names = attributes.words().list().filter(name => name != "href") + ["viewBox"]

  // Best stars may be left from an earlier game, and mustn't open up this one.
  for (record, are_alike) in [
    (Record {}, true),
    (Record { has_had_hint: true, best_stars: 3 }, true),
    (Record { rounds_done: 1 }, false),
  ] {
    store_records(tab, twins, record)
    expect (markup(tab, tiles[0], names) == markup(tab, tiles[1], names)) == are_alike
    expect tab.texts(css(tiles[0]))[0].replace("Puzzle 3", "Puzzle 4")
      == tab.texts(css(tiles[1]))[0]
  }
}

// Twins part by the final round, and agree on what goes in this one, so they'd miss these leaks.
test "in no round does one open cell look different from the rest, apart from its numbers" {
  set_time_limit(300s)
  for name in ["the-tell", "quick-off-the-mark", "leftovers", "the-long-silence", "lynx-knows"] {
    (tab, model) = (open_tab("/?case={name}"), model_of(name))
    player_count = if model.ears(0).lynx is none { 2 } else { 3 }
    own = ["id", "tabindex", "aria-label", "data-deal"]
    names = attributes.words().list().filter(attribute => not own.has(attribute))
    for done in 0..model.round_count() {
      tab.hover(css("h1"))
      looks = labels(model.left(done)).map(label => markup(tab, "[data-deal='{label}']", names))
      for look in looks { expect look == looks[0] }
      expect tab.count(css(".playing-card text, .lit")) == 0
      expect tab.texts(css(".thought .number")) == List.filled(player_count, "?")

      finish_round(tab, model, done)
    }

    expect tab.is_visible(css(".ending"))
  }
}
