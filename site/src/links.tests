import crc

test "every puzzle's name leads back to it" (setup: Setup) {
  for listing in dealer.listings(setup) {
    case = case_named(name_of(listing)) else panic("the name leads nowhere")
    expect case.puzzle == listing.puzzle and case.name == name_of(listing)
  }
}

test "a puzzle has one name, however the link spells it" {
  expect case_named("sum.product.hare_no_higher.1.9.8")?.name == "the-long-silence"
  expect case_named("sum.product.hare_no_higher.01.9.+7")?.name
    == "sum.product.hare_no_higher.1.9.7"
}

test "a name that's been damaged leads nowhere" {
  for name in [
    "",
    "sum.product.hare_no_higher.1.9",
    "sum.product.hare_no_higher.1.9.0",
    "sum.product.hare_no_higher.1.9.9",
    "sum.product.hare_no_higher.1.9.-9223372036854775808",
    "sum.product.hare_no_higher.1.99.1",
    "sum.product.hare_no_higher.9.1.1",
    "sum.product.hare_no_higher.4.4.1",
    "sum.sum.hare_no_higher.1.9.1",
    "sum.color.anything.1.9.1",
    "sum.hare_no_higher.1.4.1",
    "sum.product..hare_no_higher.1.4.1",
    "sum.product.color.hare_no_higher.1.4.1",
    "sum.product.gap.lower.hare_no_higher.1.4.1",
    "sum.product.sum.hare_no_higher.1.4.1",
    "sum.product.product.hare_no_higher.1.4.1",
    "sum.sum.gap.hare_no_higher.1.4.1",
    "sum.product.gap.hare_no_higher.1.8.1",
    "sum.product.gap.hare_no_higher.1.4.5",
  ] {
    expect case_named(name) is none
  }
}

// The rest pin the names that are in people's links, and that their stars are saved under. If one
// fails, a change would break those, so keep the old name working and don't edit the answer. The
// answers come from a separate program, which shares no code with the page.
const fact_names = "sum product gap higher lower last_digit score remainder multiple"
const pairing_names = "anything different hare_no_higher hare_lower"

fn outcome(case: Case) -> Text { "{case.puzzle.truth.label()} in {case.puzzle.rounds.size}" }

test "each fact and house rule has the name that links give it" {
  for name in fact_names.words() { expect Fact.from_name(name) is not none }
  for name in pairing_names.words() { expect Pairing.from_name(name) is not none }

  // A new one has to be added above, and its links pinned below.
  expect Fact.all.size == fact_names.words().list().size
  expect Pairing.all.size == pairing_names.words().list().size
}

test "each case keeps its name and its puzzle" {
  for (name, link, expected) in [
    ("the-tell", "sum.higher.hare_no_higher.1.3.2", "1 & 2 in 2"),
    ("two-quiet-ears", "sum.gap.hare_no_higher.1.4.2", "2 & 3 in 2"),
    ("word-gets-round", "sum.lower.hare_lower.1.5.4", "2 & 5 in 3"),
    ("quick-off-the-mark", "sum.product.hare_no_higher.2.6.1", "2 & 5 in 2"),
    ("whose-is-whose", "score.higher.different.1.4.3", "1 & 3 in 3"),
    ("not-a-whisker", "product.gap.hare_no_higher.1.6.4", "3 & 4 in 2"),
    ("the-last-digit", "sum.last_digit.hare_lower.1.6.4", "1 & 6 in 4"),
    ("leftovers", "last_digit.remainder.hare_lower.1.5.5", "3 & 4 in 4"),
    ("dead-of-night", "last_digit.sum.hare_no_higher.2.6.9", "3 & 4 in 5"),
    ("full-house", "product.score.anything.1.6.5", "4 & 1 in 6"),
    ("common-ground", "multiple.sum.hare_no_higher.1.9.6", "6 & 8 in 5"),
    ("the-long-silence", "sum.product.hare_no_higher.1.9.8", "2 & 8 in 9"),
    ("three-at-the-table", "sum.product.gap.hare_no_higher.1.4.2", "2 & 3 in 2"),
    ("lynx-knows", "lower.sum.product.hare_no_higher.1.6.6", "3 & 3 in 4"),
    ("the-last-word", "sum.multiple.lower.hare_no_higher.1.7.7", "1 & 6 in 6"),
  ] {
    case = case_named(name) else panic("{name} leads nowhere")
    expect outcome(case) == expected and case_named(link) == case
  }
}

// A line for each link that tells Hare this fact, with where it leads and the name that it's saved
// under. It includes the decks that only a typed link can ask for.
fn links_from(hare: Str, other_facts: [Str]) -> List<Text> {
  var lines = List<Text>()
  for others in other_facts {
    for pairing in pairing_names.words() {
      for lowest in 1..=9 {
        for highest in lowest..=9 {
          for place in 1..=81 {
            link = "{hare}.{others}.{pairing}.{lowest}.{highest}.{place}"
            case = case_named(link) else break
            lines.push("{link} {case.name} {outcome(case)}\n")
          }
        }
      }
    }
  }

  lines
}

test "every link leads to the puzzle that it always has" {
  set_time_limit(300s)
  for (hare, count, checksum) in [
    ("sum", 1126, 0xb392f989),
    ("product", 621, 0x59d8569d),
    ("gap", 1118, 0x52006be4),
    ("higher", 1562, 0x0ef8a993),
    ("lower", 1661, 0x6953bf6f),
    ("last_digit", 1185, 0x191f96dd),
    ("score", 1209, 0x4488cd50),
    ("remainder", 1500, 0xcaf75d3b),
    ("multiple", 1042, 0xcb90d556),
  ] {
    lines = links_from(hare, fact_names.words().list())
    expect (hare, lines.size, Int(crc.crc32(0, lines.join("")))) == (hare, count, checksum)
  }
}

test "every link with Lynx leads to the puzzle that it always has" {
  set_time_limit(300s)
  names = fact_names.words().list()
  pairs = names.flat_map(fox => names.map(lynx => "{fox}.{lynx}"))
  for (hare, count, checksum) in [
    ("sum", 3518, 0xd5f45e45),
    ("product", 1838, 0xc979bfaf),
    ("gap", 2398, 0x604f632e),
    ("higher", 2820, 0xdbc72380),
    ("lower", 3290, 0xc097b52a),
    ("last_digit", 3026, 0x5c25799d),
    ("score", 5276, 0x07590029),
    ("remainder", 3012, 0x0712a4fe),
    ("multiple", 3166, 0xe261d44a),
  ] {
    lines = links_from(hare, pairs)
    expect (hare, lines.size, Int(crc.crc32(0, lines.join("")))) == (hare, count, checksum)
  }
}
