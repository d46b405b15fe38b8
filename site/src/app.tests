import test_tabs { css, open_tab }
import ./helpers { numbers, open_problem, steer }
import ./views/svg
import ./rules/setter { Paper }

with test_tabs

test "the chart shows every place, and the outlines that a track is checked against" {
  (tab, made) = (open_tab("/"), Paper(1).printed)
  expect tab.texts(css(".place")) == made.places().map(it => it.name)
  shores = made.hazards.filter(it => it.danger == :shore).map(it => it.outline)
  expect tab.attribute(css(".foreshore"), "d") == svg.shapes(shores)
  for hazard in made.hazards.filter(it => it.danger is :rocks | :wreck) {
    expect tab.count(css(".danger-line[d='{svg.shapes([hazard.outline])}']")) == 1
  }
}

test "the address keeps the chart, the exercise and the level through a reload" {
  tab = open_tab("/")
  tab.type("Chart", "42")
  tab.press("enter")
  tab.click("Steer")
  tab.type("Level", "Skipper: adds leeway")
  expect tab.address() == "/?chart=42&exercise=steer&level=skipper"
  facts = tab.texts(css(".facts div"))
  tab.reload()
  expect tab.is_visible("PRACTICE CHART 42") and tab.is_visible("Course to steer")
  expect facts.size == 5 and tab.texts(css(".facts div")) == facts
}

test "a chart that doesn't exist isn't opened, from the address or from the field" {
  tab = open_tab("/?chart=10000&exercise=knots&level=")
  expect tab.is_visible("PRACTICE CHART 1") and tab.is_visible("Heading in slack water")
  tab.type("Chart", "0")
  tab.press("enter")
  expect tab.is_visible("PRACTICE CHART 1")
}

test "what an address leaves out or gets wrong is as it last was, and the address then names it" {
  tab = open_problem(5, :steer, :mate)
  tab.visit("/?chart=7")
  expect tab.address() == "/?chart=7&exercise=steer&level=mate"
  expect tab.is_visible("PRACTICE CHART 7") and tab.is_visible("Course to steer")
  expect tab.value("Level") == "mate"

  tab.visit("/?chart=0&exercise=fix&level=admiral")
  expect tab.address() == "/?chart=7&exercise=fix&level=mate"
  expect tab.is_visible("PRACTICE CHART 7") and tab.is_visible("Three-point fix")
  expect tab.value("Level") == "mate"
}

test "New coast brings another chart, for the same exercise" {
  tab = open_tab("/?exercise=fix")
  coast = tab.attribute(css(".coast"), "d")
  tab.click("New coast")
  expect tab.attribute(css(".coast"), "d") != coast and tab.is_visible("Three-point fix")
}

test "a fix doesn't give away where the boat is" {
  tab = open_tab("/")
  expect tab.count(css(".start")) == 1
  tab.click("Fix")
  expect tab.count(css(".start")) == 0 and tab.count(css(".sighted")) == 3
}

test "the method is open until that kind of exercise has been passed" {
  tab = open_tab("/")
  expect tab.texts(css(".steps li")).size == 3
  steer(tab, "124", "76")
  tab.click("New coast")
  expect tab.texts(css(".steps li")) == []
  tab.click("How it's done")
  expect tab.texts(css(".steps li")).size == 3
}

test "without readouts, the instruments give no figures" {
  (tab, readouts) = (open_tab("/"), css(".bearing-readout, .span-readout"))
  expect tab.texts(readouts) == ["040°", "220°", "1.00 M"]
  tab.click("Readouts")
  expect tab.texts(readouts) == []
}

test "the page fits a phone, and sailing brings the chart back into view" {
  tab = open_tab("/?level=skipper&exercise=steer")
  tab.resize(360, 640)
  expect not tab.overflows_horizontally(css("html"))
  steer(tab, "100", "30")
  expect tab.bounding_box(css("svg.chart")).y >= 0.0
  tab.click("Show the working")
  expect not tab.overflows_horizontally(css("html"))
}

test "nothing that's done at random makes the page panic" {
  set_time_limit(180s)
  tab = open_tab(
    each("/?exercise=passage", "/?exercise=estimate", "/?exercise=steer&level=navigator")
  )
  tab.set_reduced_motion(true)
  tab.run_random_steps(40)
}

test "the scales and the rose are labelled where the positions and the variation say" {
  tab = open_tab("/")
  expect tab.texts(css(".border text[x='6250']")) == ["19°30′W", "19°30′W"]
  expect tab.texts(css(".border text[transform*=' 4000)']")) == ["51°20′N", "51°20′N"]
  expect tab.is_visible("Var 12°W") and numbers(tab, css(".magnetic"), "transform") == [-12.0]
}
