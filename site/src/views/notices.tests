// What the page says beside its lists has to be true of the job. First come the notices about the
// pipes, then those under an empty list, and then the least gap.
import random
import test_tabs { BrowserTab, css, open_tab }
import ../reader {
  bridges, chains, choose, cuts, describe, iron_to_iron, shown, singles, stock_van, stopgap,
}
import ../rules/catalog { fittings }
import ../rules/ends { End, Kind, Nominal, all_ends }
import ../rules/gap
import ../rules/patterns { Material, Shape }

with test_tabs

const iron_to_cup = "/?wall=iron-half-male&reach=copper-half-female"

const no_inch_hose = "The book has no Garden hose in 1 in."

const they_mate = "These two pipes mate as they are, and need no fitting."

const iron_to_iron_needs = "A bridge needs a gap of 2 1/8 in at the least. That comes with a corrosion warning. A bridge with none needs 2 7/8 in."

fn least_gap(tab: BrowserTab) -> Text { tab.texts(css("#least-gap")).join(" ") }

fn one_of<T: Copy>(choices: [T], edit dice: random.Rng) -> T { choices[dice.below(choices.size)] }

fn in_address(end: End) -> Text { "{end.kind.name}-{end.size.name}-{end.gender.name}" }

fn stock_at_random(tab: BrowserTab, edit dice: random.Rng) {
  carried = fittings.filter(_ => dice.below(3) > 0)
  stock_van(tab, carried.flat_map(fitting => List.filled(1 + dice.below(2), fitting.number)))
}

// Whether any bridge is listed at this gap, and whether one of them has no corrosion warning.
fn bridges_at(tab: BrowserTab, job: Str, sixteenths: Int) -> (Bool, Bool) {
  tab.visit("{job}&gap={F64(sixteenths) / 16.0}")
  count = tab.count(css("#bridges > li"))
  (count > 0, tab.count(css("#bridges > li"), showing: "corrode") < count)
}

fn empty_list_notices(tab: BrowserTab) -> List<Text> { tab.texts(css(".nothing")) }

fn book_lists(what: Str) -> Text { "With any material, shape and stock, the book lists {what}." }

fn list_sizes(tab: BrowserTab) -> List<Int> {
  ["singles", "chains", "bridges"].map(list => tab.count(css("#{list} > li")))
}

// Each of these can be checked by lifting the narrowing, and the page may say nothing else.
fn true_notices(sizes: [Int], whole: [Int], has_gap: Bool) -> List<Text> {
  denials: List<Text> = if has_gap {
    [
      "None of the usual single pieces fills the gap.",
      "None of the usual chains fills the gap.",
      "No bridge fits.",
    ]
  } else {
    ["No single piece joins them.", "There’s no chain of two or three worth making."]
  }

  var notices = List<Text>()
  for i, denial in denials {
    if sizes[i] > 0 { continue }
    what =
      "{whole[i]} {["single piece", "chain", "bridge"][i]}{if whole[i] == 1 { "" } else { "s" }}"
    notices.push(if whole[i] == 0 { denial } else { book_lists(what) })
  }

  if not has_gap and sizes[1] > 0 {
    notices.push("A chain of three is listed only where no chain of two does as well.")
  }

  notices
}

// All that the right-hand page says, but for the two lines that only introduce its lists.
fn all_notices(tab: BrowserTab) -> List<Text> {
  tab.texts(css("#answers .preface, #answers .nothing")).filter(text => {
    not text.starts_with("Across a gap of") and not text.starts_with("These are single pieces only")
  })
}

fn is_in_the_catalog(kind: Kind, size: Nominal) -> Bool {
  fittings.any(fitting => {
    [fitting.first, fitting.second].any(end => end.kind == kind and end.size == size)
  })
}

test "pipes that mate as they are say so" {
  tab = open_tab("/?wall=iron-half-male&reach=iron-half-female")
  expect tab.is_visible(they_mate)
  choose(tab, "kind-reach", "British pipe")
  expect not tab.is_visible(they_mate)
  expect singles(tab) == ["631"]
}

test "pipes of a size that isn't made aren't said to mate" {
  tab = open_tab("/")
  describe(tab, "wall", "Garden hose", "1 in", "Male")
  describe(tab, "reach", "Garden hose", "1 in", "Female")
  expect tab.texts(css("#total")) == ["0 answers"] and all_notices(tab) == [no_inch_hose]
  choose(tab, "size-wall", "¾ in")
  choose(tab, "size-reach", "¾ in")
  expect tab.is_visible(they_mate) and not tab.screen().contains("The book has no")
}

test "a size that isn't made is given as the reason why nothing fits" {
  tab = open_tab("/?wall=hose-one-male&reach=lead-three_eighths-male")
  expect all_notices(tab) == [no_inch_hose, "The book has no Lead in ⅜ in."]
  for job in [
    "wall=hose-one",
    "wall=hose-one-female",
    "wall=hose-one-male&reach=iron-half-female",
    "wall=hose-one-male&reach=iron-half-female&gap=14",
  ] {
    tab.visit("/?{job}")
    expect all_notices(tab) == [no_inch_hose]
  }
}

test "the page names just the sizes that the catalog lacks, once each, and then says no more" {
  set_time_limit(120s)
  kind = each(Kind.all)
  var dice = random.new(u64(Int(kind)))
  tab = open_tab("/?chapter=van")
  for size in Nominal.all {
    drawn = (one_of(Kind.all, edit dice), one_of(Nominal.all, edit dice))
    for other in [(kind, size), drawn] {
      // With no genders the page is a gallery, with one it lists chains, and with two a gap
      // applies.
      genders = one_of([("", ""), ("male", ""), ("male", "female"), ("female", "male")], edit dice)
      rest = one_of(["", "gap=14", "only=van", "gap=1&only=copper"], edit dice)
      wall = "{kind.name}-{size.name}-{genders.0}"
      tab.visit("/?wall={wall}&reach={other.0.name}-{other.1.name}-{genders.1}&{rest}")
      lacking = Set.of([(kind, size), other]).keys().filter(it => not is_in_the_catalog(it.0, it.1))
      if lacking.is_empty() {
        expect not tab.screen().contains("The book has no")
      } else {
        expect all_notices(tab)
          == lacking.map(it => "The book has no {it.0.label} in {it.1.label}.")
        expect list_sizes(tab) == [0, 0, 0]
      }
    }
  }
}

test "before chains appear, a description takes in the material too" {
  tab = open_tab("/?chapter=van")
  describe(tab, "wall", "Lead", "½ in", "Male (pipe)")
  choose(tab, "material", "PVC")
  expect tab.texts(css("#total")) == ["0 answers"]
  expect empty_list_notices(tab) == ["No single piece fits that description."]
  tab.click("Allow any material, shape and stock")
  expect singles(tab) == ["701", "711", "721"]
}

test "a piece that's only missing from the van isn't said not to exist" {
  tab = open_tab("/?wall=lead-half-male&reach=copper-half-male")
  stock_van(tab, [711, 372])
  expect singles(tab) == ["721"]
  choose(tab, "stock", "In the van")
  expect singles(tab).is_empty() and chains(tab) == ["711 372"]
  expect tab.texts(css(".nothing"))[0]
    == "With any material, shape and stock, the book lists 1 single piece."
}

test "a list that the narrowing has emptied says how many the whole book has" {
  tab = open_tab("/?wall=iron-half-male&reach=copper-half-male&only=pvc")
  expect empty_list_notices(tab) == [book_lists("3 single pieces"), book_lists("8 chains")]
  tab.visit("/?wall=copper-half-male&reach=copper-half-male&gap=14&only=galvanized")
  expect empty_list_notices(tab) == [
    "None of the usual single pieces fills the gap.",
    "None of the usual chains fills the gap.",
    book_lists("5 bridges"),
  ]

  tab.visit("{iron_to_cup}&gap=1&only=copper")
  expect empty_list_notices(tab)
    == ["None of the usual single pieces fills the gap.", book_lists("1 chain"), "No bridge fits."]
}

test "the stock isn't blamed for a chain that the van holds" {
  tab = open_tab("/?wall=iron-half-female&reach=copper-half-male&gap=2.125&only=van&chapter=van")
  tab.click("Load a starter kit")
  tab.click("Fittings")
  expect tab.texts(css("#total")) == ["1 answer"] and bridges(tab) == ["363 312 302"]
  expect empty_list_notices(tab)
    == ["None of the usual single pieces fills the gap.", book_lists("2 chains")]
}

test "a stub of just the right length isn't one of the usual single pieces" {
  tab = open_tab("/?wall=copper-half-female&reach=copper-half-female&gap=0.625")
  expect tab.texts(css("#total")) == ["1 answer"] and bridges(tab) == ["312"]
  expect tab.texts(css("#bridges .cut")) == ["Cut No. 312 to 1 5/8 in"]
  expect tab.is_visible("None of the usual single pieces fills the gap.")
}

test "a stopgap is a chain, so the page doesn't say beside it that no chain fills the gap" {
  tab = open_tab("{iron_to_iron}&gap=2")
  expect stopgap(tab) == "102 212 202" and least_gap(tab) == iron_to_iron_needs
  expect empty_list_notices(tab)
    == ["None of the usual single pieces fills the gap.", "No bridge fits."]
}

test "an empty list points to the whole book just when the whole book has an answer" {
  set_time_limit(120s)

  // The whole book has singles and chains for the first job, then just one of those, then neither.
  job = each(
    "wall=lead-half-male&reach=copper-half-male",
    "wall=lead-half-male&reach=pex-half-female",
    "wall=iron-half-male&reach=iron-half-female",
    "wall=lead-half-male&reach=lead-half-female",
  )
  tab = open_tab("/?{job}")
  (all_singles, all_chains) = (singles(tab).size, chains(tab).size)
  (has_singles, has_chains) = (all_singles > 0, all_chains > 0)
  for only in ["", "van", "brass", "pvc", "elbow", "adapter"] {
    tab.visit("/?{job}&only={only}")
    said = tab.texts(css(".nothing")).join(" ")
    expect said.contains("No single piece") == not has_singles
    expect said.contains("lists {all_singles} single") == (has_singles and singles(tab).is_empty())
    expect said.contains("There’s no chain") == (not has_chains and chains(tab).is_empty())
    expect said.contains("lists {all_chains} chain") == (has_chains and chains(tab).is_empty())
  }
}

test "an empty list says only what lifting the narrowing would show" {
  set_time_limit(120s)
  var dice = random.new(u64(each(0..4)))
  tab = open_tab("/?chapter=van")
  stock_at_random(tab, edit dice)
  for gap in ["", "0.25", "1.25", "2.125", "14"] {
    // A job that one fitting would do has the most to list.
    fitting = one_of(fittings, edit dice)
    (wall, reach) = (fitting.first.partner(), fitting.second.partner())
    job = "/?wall={in_address(wall)}&reach={in_address(reach)}&gap={gap}"
    tab.visit(job)
    whole = list_sizes(tab)
    expect empty_list_notices(tab) == true_notices(whole, whole, gap != "")
    for only in ["van", one_of(Material.all, edit dice).name, one_of(Shape.all, edit dice).name] {
      tab.visit("{job}&only={only}")
      expect empty_list_notices(tab) == true_notices(list_sizes(tab), whole, gap != "")
    }
  }
}

test "a dead end offers a way out, which keeps the pipes" {
  only = each("pvc-union", "van")
  tab = open_tab("/?wall=lead-half-male&reach=pex-half-female&only={only}")
  expect shown(tab) == 0
  tab.click("Allow any material, shape and stock")
  expect chains(tab) == ["711 951"]
}

test "a gap that's too short for any bridge says how long it has to be" {
  set_time_limit(120s)
  tab = open_tab("{iron_to_iron}&gap=2.125")
  expect shown(tab) == 2 and bridges(tab) == ["372 312 372"]
  expect cuts(tab) == ["Cut No. 312 to 1 5/8 in"] and tab.count(css("#least-gap")) == 0
  for (gap, count) in [("1", 3), ("0.875", 1), ("2", 1), ("0.8125", 0)] {
    tab.visit("{iron_to_iron}&gap={gap}")
    expect shown(tab) == count
    expect tab.texts(css("#least-gap")) == [iron_to_iron_needs]
  }

  expect tab.texts(css(".nothing")) == [
    "None of the usual single pieces fills the gap.",
    "None of the usual chains fills the gap.",
    "No bridge fits.",
  ]
}

test "nothing is added to a least gap whose bridge doesn't corrode" {
  tab = open_tab("/?wall=copper-half-male&reach=copper-half-male&gap=0.125")
  expect least_gap(tab) == "A bridge needs a gap of 1 7/8 in at the least."
}

test "a least gap that leads to corrosion says so, and gives the gap that doesn't" {
  tab = open_tab("{iron_to_cup}&gap=1")
  is_swapped = each(false, true)
  if is_swapped { tab.click("Swap the pipes") }
  expect tab.texts(css("#total")) == ["1 answer"]
  expect chains(tab) == [if is_swapped { "382 222" } else { "222 382" }]
  expect least_gap(tab)
    == "A bridge needs a gap of 1 3/8 in at the least. That comes with a corrosion warning. A bridge with none needs 2 1/8 in."

  tab.visit("{iron_to_cup}&gap=2.0625")
  expect bridges(tab) == ["372 312"] and tab.count(css("#bridges .not-for-galvanized")) == 1
  expect least_gap(tab) == ""
  tab.visit("{iron_to_cup}&gap=2.125")
  expect bridges(tab) == ["402 312"]
    and tab.count(css("#bridges .not-for-galvanized, .caution")) == 0
  expect tab.texts(css("#bridges .cut")) == ["Cut No. 312 to 1 5/8 in"]
}

test "the gap that avoids corrosion is for the material and the stock, and there may be none" {
  corrodes = "A bridge needs a gap of 1 3/8 in at the least. That comes with a corrosion warning."
  tab = open_tab("{iron_to_cup}&gap=1&only=copper")
  expect least_gap(tab) == "{corrodes} So does any longer gap."
  choose(tab, "material", "Any")
  choose(tab, "stock", "In the van")
  stock_van(tab, [372, 312])
  expect least_gap(tab) == "{corrodes} So does any longer gap."
  stock_van(tab, [372, 312, 222])
  expect least_gap(tab) == "{corrodes} A bridge with none needs 2 3/16 in."
}

test "the least gap is for what's allowed, and the whole book is cited only for what fills the gap" {
  tab = open_tab("{iron_to_iron}&gap=2.125&only=van")
  stock_van(tab, [312, 402, 402])
  expect tab.texts(css("#least-gap b")) == ["3 5/8 in"]

  // The whole book has a stopgap and a bridge for this gap, and then only bridges for the next.
  expect tab.texts(css(".nothing")).map(text => text.contains("book lists")) == [false, true, true]
  tab.visit("{iron_to_iron}&gap=2.875&only=van")
  expect tab.texts(css(".nothing")).map(text => text.contains("book lists")) == [false, false, true]
  tab.visit("{iron_to_iron}&gap=1&only=van")
  expect tab.texts(css(".nothing")).map(text => text.contains("book lists")) == [true, true, false]
}

test "cutting back to any gap that the page gives brings just what it said" {
  set_time_limit(120s)
  var dice = random.new(u64(each(0..6)))
  tab = open_tab("/?chapter=van")
  stock_at_random(tab, edit dice)

  // Corrosion needs an iron thread, and the shortest bridges have copper in them.
  walls = all_ends.filter(end => end.kind == :iron)
  reaches = all_ends.filter(end => end.kind is :iron | :copper | :lead | :pex)
  for only in ["", "copper", "van", "reducer-van"] {
    (wall, reach) = (one_of(walls, edit dice), one_of(reaches, edit dice))
    job = "/?wall={in_address(wall)}&reach={in_address(reach)}&only={only}"
    tab.visit("{job}&gap=0.0625")
    said = least_gap(tab)
    gaps = tab.texts(css("#least-gap b")).map(text => gap.read(text) else panic("it's a gap"))
    least = gaps.first() else {
      expect bridges_at(tab, job, gap.longest) == (false, false)
      continue
    }

    is_warned = said.contains("That comes with a corrosion warning.")
    expect bridges_at(tab, job, least - 1) == (false, false)
    expect (job, bridges_at(tab, job, least)) == (job, (true, not is_warned))
    expect said.contains("So does any longer gap.")
      == (bridges_at(tab, job, gap.longest) == (true, false))
    expect gaps.size == if is_warned and not said.contains("any longer gap") { 2 } else { 1 }
    if gaps.get(1) is some(without_corrosion) {
      expect bridges_at(tab, job, without_corrosion - 1) == (true, false)
      expect bridges_at(tab, job, without_corrosion) == (true, true)
    }
  }
}
