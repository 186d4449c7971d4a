import test_tabs { css, open_tab, wait }
import ./reader { describe, iron_to_iron }

with test_tabs

test "the book opens at its whole catalog, with a drawing for each entry" {
  tab = open_tab("/")
  expect tab.count(css(".fitting svg")) == 189
  expect tab.texts(css(".fitting .title"))[0] == "101 Banded coupling"
  expect tab.texts(css(".fitting .remark"))[0] == "Galvanized, 1 3/8 in overall"
}

test "README.md's example runs as it's shown" {
  tab = open_tab("/")
  describe(tab, "wall", "Iron pipe", "½ in", "Male")
  describe(tab, "reach", "Copper sweat", "½ in", "Male (tube)")
  tab.type("The gap", "14 3/8")
  tab.press("enter")
  expect tab.texts(css("#total")) == ["5 answers"] and tab.count(css("#bridges > li")) == 5
  expect tab.texts(css(".overall, .cut, .entry-name"))[..5] == [
    "15 7/16 in overall",
    "Cut No. 312 to 13 1/4 in",
    "402 Dielectric union",
    "312 Tube stub",
    "302 Sweat coupling",
  ]

  shown = tab.texts(css("main"))
  tab.visit("/?wall=iron-half-male&reach=copper-half-male&gap=14.375")
  expect tab.texts(css("main")) == shown
}

test "nothing runs off the side of a phone" {
  set_time_limit(120s)
  tab = open_tab("/")
  tab.resize(360, 740)
  for address in [
    "/",
    "/?wall=lead-half-female&reach=iron-one-male",
    "/?entry=404",
    "/?chapter=guide",
    "/?chapter=van",
    "/?wall=lead-three_quarters-male&reach=pvc-one-female&gap=119.9375",
    "{iron_to_iron}&gap=2.8125",
  ] {
    tab.visit(address)
    expect not tab.overflows_horizontally(css("html"))
  }
}

test "the van's buttons are in sight on a small laptop" {
  set_time_limit(120s)
  tab = open_tab("/?chapter=van")
  for width in [1024, 1280] {
    tab.resize(width, 720)
    (button, page) = (tab.bounding_box("One more of No. 101"), tab.bounding_box(css("#answers")))
    expect button.x + button.width < page.x + page.width - 20.0
  }
}

test "on a phone, a button leads from the questions down to the answers" {
  set_time_limit(120s)
  tab = open_tab("/?wall=iron-half-male&reach=copper-half-male")
  tab.resize(360, 740)
  expect tab.bounding_box(css("#answers")).y > 740.0
  tab.click(css(".jump"))
  wait(1s)
  expect tab.bounding_box(css("#answers")).y.abs() < 50.0
}

test "on a phone, what goes on an entry is shown from the top" {
  set_time_limit(120s)
  tab = open_tab("/")
  tab.resize(360, 740)
  tab.click("951 PEX female adapter")
  tab.click("What goes on it: ½ in iron female thread")
  wait(1s)
  expect 0.0 <= tab.bounding_box(css("#total")).y < 200.0
}

test "each button that replaces the page it's on shows the new page's heading" {
  set_time_limit(120s)
  tab = open_tab("/")
  tab.resize(each(360, 1280), 500)
  for (address, buttons) in [
    ("/", "PVC to a British tap"),
    ("/?wall=iron&only=van", "Allow any material, shape and stock"),
    ("/?only=van", "Stock the van"),
    ("/?wall=pex", "971 PEX tailpiece > What goes on it: ½ in iron male thread"),
    ("/?chapter=van", "101 Banded coupling > What goes on it: ⅜ in iron female thread"),
  ] {
    tab.visit(address)
    for button in buttons.split_text(" > ") { tab.click(button) }
    wait(1s)
    expect 0.0 <= tab.bounding_box(css("#answers .running-head")).y < 200.0
  }
}

test "no run of clicks breaks the page" {
  set_time_limit(120s)
  tab = open_tab(
    each(
      "/?wall=lead-half-male&reach=pex",
      "/?entry=151",
      "/?chapter=van",
      "/?wall=iron-half-male&reach=pex-half-male&gap=14",
    )
  )
  tab.run_random_steps(40)
}
