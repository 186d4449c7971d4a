import test_tabs { css, open_tab }
import ../reader { chains, iron_to_iron, singles }

with test_tabs

test "an entry has its measurements, and the look-alikes for its ends" {
  tab = open_tab("/")
  tab.click("113 Short nipple")
  expect tab.texts(css("#entry dd")) == ["Galvanized", "Nipple", "2 in", "5/8 in"]
  expect tab.texts(css("#entry .measure")) == ["2 in"]
  expect tab.texts(css("#entry .subhead")) == ["Both ends: ¾ in iron male thread"]
  expect tab.has_text(css(".mating"), "Mates only with a ¾ in iron female thread.")
  expect tab.has_text(css(".mating"), "1.050 in across and 11/16 in deep, with 14 threads")
  expect tab.texts(css(".look-alikes .entry-number")) == ["602", "651", "102"]
  expect tab.texts(css(".look-alikes .remark")) == [
    "The same girth to the eye, but it seals on a fiber washer, not on a tapered thread.",
    "The same girth to the eye, but it has 11½ threads to the inch, not 14.",
    "The right kind, but one size off: 0.840 in across, not 1.050 in.",
  ]
}

test "each of two different ends has its own look-alikes" {
  tab = open_tab("/?entry=363")
  expect tab.texts(css("#entry .subhead"))
    == ["First end: ½ in copper cup", "Second end: ½ in iron male thread"]
  expect tab.texts(css("#entry section:nth-of-type(1) .ends"))[0].starts_with("½ in CPVC tube")
  expect tab.texts(css("#entry section:nth-of-type(2) .ends"))[0].starts_with("½ in British female")
}

test "a look-alike that shares only a name says how wide each really is" {
  tab = open_tab("/?entry=112")
  expect tab.texts(css(".look-alikes .remark"))[1]
    == "Sold as the same size, but it is 0.687 in across, not 0.840 in."
}

test "a fitting that goes on the entry's other end isn't shown as a look-alike" {
  // Entry 113 has this same ¾ in thread, and shows 651 and 102. Those go on this one's ½ in end.
  tab = open_tab("/?entry=253")
  expect tab.texts(css("#entry section:nth-of-type(1) .entry-number")) == ["602", "104"]
}

test "closing an entry leaves the job as it was, however it's closed" {
  tab = open_tab("/?wall=lead-half-male&reach=pex-half-female")
  tab.click("951 PEX female adapter")
  expect tab.texts(css("#entry h2")) == ["No. 951 PEX female adapter"]
  match each("button", "key", "Back") {
    "button" => tab.click("Close")
    "key" => tab.press("escape")
    else => tab.back()
  }

  expect tab.count(css("#entry")) == 0 and chains(tab) == ["711 951"]
}

test "an entry leads to its other sizes, its look-alikes and what goes on it" {
  tab = open_tab("/?entry=112")
  tab.click(css("#entry button", text: "¾ in"))
  expect tab.texts(css("#entry h2")) == ["No. 113 Short nipple"]
  tab.click(css("#entry button", text: "651 Hose swivel"))
  expect tab.is_focused(css("#entry h2"))
  tab.click("What goes on it: ¾ in hose swivel")
  expect tab.count(css("#entry")) == 0 and singles(tab) == ["641", "642"]
}

test "what goes on an entry is a new job, with no gap and no narrowing" {
  tab = open_tab("{iron_to_iron}&gap=14&only=copper")
  tab.click(css("#bridges > li:first-child li:nth-of-type(2) .entry-name"))
  tab.click("What goes on it: ½ in copper tube")
  expect tab.texts(css(".caption")) == ["½ in copper tube", "What kind of end?"]
  expect tab.texts(css("#reach .chosen .choice")) == ["Any", "Any", "Any"]
  expect tab.value("The gap") == "" and tab.texts(css("#material .chosen .choice")) == ["Any"]
  expect tab.texts(css("#total")) == ["15 answers"]
}

test "an address that names no entry opens none" {
  tab = open_tab(each("/?entry=9999", "/?entry=tap"))
  expect tab.count(css("#entry")) == 0 and singles(tab).size == 189
}
