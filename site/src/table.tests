// These play whole puzzles on the page, and compare each round with the model.
import test_tabs { BrowserTab, css, open_tab }
import ./knowledge { Ears, Player }
import ./model { Model }
import ./playing {
  case_names, cell, cells_that_are, cross_out_round, labels, model_of, puzzle_named,
}
import ./chance
import ./links
import ./wording

with test_tabs

table in_words(hare: Bool, fox: Bool, lynx: Bool?) -> Str {
  true  | true  | none        => "both ears twitch"
  true  | false | none        => "only Hare’s ear twitches"
  false | true  | none        => "only Fox’s ear twitches"
  false | false | none        => "both ears are still"
  true  | true  | some(true)  => "all three ears twitch"
  true  | true  | some(false) => "only Hare’s and Fox’s ears twitch"
  true  | false | some(true)  => "only Hare’s and Lynx’s ears twitch"
  false | true  | some(true)  => "only Fox’s and Lynx’s ears twitch"
  true  | false | some(false) => "only Hare’s ear twitches"
  false | true  | some(false) => "only Fox’s ear twitches"
  false | false | some(true)  => "only Lynx’s ear twitches"
  false | false | some(false) => "all three ears are still"
}

test "every mix of ears is put in words" (hare: Bool, fox: Bool, lynx: Bool?) {
  expect wording.tells(Ears { hare, fox, lynx }) == in_words(hare, fox, lynx)
}

fn twitches_in(tab: BrowserTab, selector: Str) -> List<Int> {
  ["hare", "fox", "lynx"].map(who => tab.count(css(selector.replace("WHO", who))))
}

fn as_counts(ears: Ears) -> List<Int> { [Int(ears.hare), Int(ears.fox), Int(ears.lynx == true)] }

fn expect_scene(tab: BrowserTab, ears: Ears) {
  counts = as_counts(ears)
  expect twitches_in(tab, ".scene .WHO .ear.twitching") == counts
  expect twitches_in(tab, ".scene .WHO .flutter") == counts
  expect twitches_in(tab, ".seat.WHO .tell.twitching") == counts
  var tells: List<Text> = [
    if ears.hare { "Hare’s ear twitches" } else { "Hare’s ear is still" },
    if ears.fox { "Fox’s ear twitches" } else { "Fox’s ear is still" },
  ]
  if ears.lynx is some(twitches) {
    tells.push(if twitches { "Lynx’s ear twitches" } else { "Lynx’s ear is still" })
  }

  expect tab.texts(css(".tell")) == tells
}

// The history has the ears of each round that has begun, and only a number for the rest.
fn expect_history(tab: BrowserTab, model: Model, rounds_done: Int) {
  expect tab.count(css(".rounds li")) == model.round_count()
  for at in 0..model.round_count() {
    item = ".rounds li:nth-child({at + 1})"
    expect tab.count(css("{item}[aria-current]")) == Int(at == rounds_done)
    if at <= rounds_done {
      ears = model.ears(at)
      expect tab.name_of(css("{item} svg"))
        == "Round {at + 1}: {in_words(ears.hare, ears.fox, ears.lynx)}"
      expect twitches_in(tab, "{item} .WHO.twitching") == as_counts(ears)
    } else {
      expect tab.count(css("{item} *")) == 0 and tab.texts(css(item)) == ["{at + 1}"]
    }
  }
}

fn expect_gone(tab: BrowserTab, model: Model, rounds_done: Int) {
  expect tab.count(css(".cell.gone")) == model.left(0).size - model.left(rounds_done).size
  for at in 0..rounds_done {
    for label in labels(model.going(at)) {
      expect tab.name_of(cell(label)) == "{label}: ruled out in round {at + 1}"
    }
  }
}

fn expect_views(tab: BrowserTab, model: Model, players: [Player], rounds_done: Int) {
  for player in players {
    tab.click("See as {player.title}")
    is_certain = model.ears(rounds_done).twitches(player)
    expect tab.has_text(css(".reading.{player.name}"), "is certain") == is_certain
    expect tab.has_text(css(".reading.{player.name}"), "is in doubt") != is_certain

    left = model.left(rounds_done)
    lone = labels(left.filter(deal => model.ears_of(deal)[rounds_done].twitches(player)))
    expect tab.texts(css(".lone .deal")).sorted() == lone
    expect tab.texts(css(".shared .deal")).sorted() == labels(left).filter(it => not lone.has(it))
    expect tab.count(css(".seen.lone")) == lone.size
    expect lone.all(label => tab.count(css("[data-deal='{label}'] .lone")) == 1)
    tab.click("See as {player.title}")
  }
}

fn play_beside_the_model(name: Str) {
  (tab, model) = (open_tab("/?case={name}", browser: name), model_of(name))
  puzzle = puzzle_named(name)
  (setup, truth) = (puzzle.setup, puzzle.truth)
  count = model.round_count()
  for done in 0..count {
    (ears, left) = (model.ears(done), model.left(done))
    expect tab.texts(css(".rounds h3")) == ["Round {done + 1} of {count}"]
    expect_scene(tab, ears)
    expect_history(tab, model, done)
    expect cells_that_are(tab, "open") == labels(left)
    expect tab.texts(css(".bead.hare")) == left.map(deal => "{setup.briefing.hare.of(deal)}")
    expect tab.texts(css(".bead.fox")) == left.map(deal => "{setup.briefing.fox.of(deal)}")
    expect tab.texts(css(".bead.lynx"))
      == left.filter_map(deal => setup.briefing.lynx.map(fact => "{fact.of(deal)}"))
    expect_gone(tab, model, done)
    if done > 0 {
      expect tab.texts(css(".verdict")) == [
        "Right! {left.size} deals are left, and now {in_words(ears.hare, ears.fox, ears.lynx)}.",
      ]
    }

    expect_views(tab, model, setup.briefing.players(), done)

    // A cross doesn't count until the round is over.
    cross_out_round(tab, model, done)
    expect_scene(tab, ears)
    expect_views(tab, model, setup.briefing.players(), done)
    tab.click(if done + 1 < count { "Next round" } else { "Turn the cards over" })
  }

  expect cells_that_are(tab, "found") == [truth.label()]
  expect tab.texts(css(".face-up text")) == ["{truth.hare}", "{truth.fox}"]
  expect_scene(tab, model.ears(count))
  expect_history(tab, model, count)
  expect_gone(tab, model, count)
  tab.close()
}

test "in every round of the cases for two, the page shows the ears and deals that the model does" {
  set_time_limit(300s)
  for name in case_names(false) { play_beside_the_model(name) }
}

test "the page agrees with the model in the cases with Lynx" {
  set_time_limit(300s)
  for name in case_names(true) { play_beside_the_model(name) }
}

fn play_a_dealt_puzzle(length: chance.Length, has_lynx: Bool, seed: Int) {
  dealt = chance.surprise(length, has_lynx, seed, _ => true) else panic("there's no puzzle")
  name = links.name_of(dealt)
  expect puzzle_named(name) == dealt.puzzle
  play_beside_the_model(name)
}

test "the page agrees with the model on dealt puzzles too" {
  set_time_limit(300s)
  for length in chance.Length.all {
    for seed in 0..3 { play_a_dealt_puzzle(length, false, seed) }
  }
}

test "the page agrees with the model on dealt puzzles with Lynx" {
  set_time_limit(300s)
  for length in chance.Length.all { play_a_dealt_puzzle(length, true, 0) }
}
