import test_tabs { css, open_tab }
import ./views/svg

with test_tabs

test "the chart shows every place, and the outlines that a track is checked against" {
  (tab, made) = (open_tab("/"), survey.invent(1))
  expect tab.texts(css(".place")) == made.places().map(it => it.name)
  shores = made.hazards.filter(it => it.danger == :shore).map(it => it.outline)
  expect tab.attribute(css(".foreshore"), "d") == svg.shapes(shores)
  for hazard in made.hazards.filter(it => it.danger is :rocks | :wreck) {
    expect tab.count(css(".danger-line[d='{svg.shapes([hazard.outline])}']")) == 1
  }
}
