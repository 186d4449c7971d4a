import test_tabs { css, open_tab }
import ../reader { choose, describe, singles }
import ../rules/samples { pieces_of }

with test_tabs

test "describing two pipes leaves the pieces that join them" {
  tab = open_tab("/")
  describe(tab, "wall", "Iron pipe", "½ in", "Male")
  describe(tab, "reach", "Copper sweat", "½ in", "Male (tube)")
  expect tab.texts(css(".caption")) == ["½ in iron male thread", "½ in copper tube"]
  expect singles(tab) == ["372", "392", "402"]
  choose(tab, "material", "Brass")
  expect singles(tab) == ["392", "402"]
  choose(tab, "shape", "Union")
  expect singles(tab) == ["402"]
  tab.click("Start over")
  expect singles(tab).size == 189 and tab.is_disabled("Start over")
}

test "Back undoes a choice, and a reload keeps the rest" {
  tab = open_tab("/")
  describe(tab, "wall", "Lead", "½ in", "Male (pipe)")
  expect singles(tab) == ["701", "711", "721"]
  tab.back()
  expect singles(tab) == ["701", "711", "721", "731"]
  expect tab.is_checked(css("#gender-wall label:nth-of-type(1) input"))
  tab.reload()
  expect tab.texts(css("#wall .chosen .choice")) == ["Lead", "½ in", "Any"]
  expect tab.texts(css(".caption")) == ["Male or female?", "What kind of end?"]
}

test "a size that isn't made says so, and finds nothing" {
  tab = open_tab("/")
  describe(tab, "wall", "Garden hose", "1 in", "Male")
  expect tab.texts(css("#wall .caption")) == ["Not made in 1 in"]
  expect singles(tab).is_empty()
}

test "the pipe is drawn as it's described, and a fitting is turned to face it" {
  tab = open_tab("/?reach=hose-three_quarters-female")
  swivel = figure.of_pipe(End { kind: :hose, size: :three_quarters, gender: :female }, :reach)
  expect tab.attribute(css("#reach .wall"), "d") == swivel.parts[0].cutaway.wall

  turned = figure.of_piece(pieces_of([-641])[0])
  expect tab.attribute(css("#singles > li:first-child .wall"), "d") == turned.parts[0].cutaway.wall
  expect tab.texts(css("#singles .ends"))[0] == "½ in iron male thread × ¾ in hose male thread"
}
