// Old links and logbook entries name a problem only by its chart's number, its exercise and its
// level. So every chart and problem has to stay as it was first published, and these tests hold
// them to their fingerprints. If one fails, mend the code, and don't record a new fingerprint.
import codec
import sha256
import ../chart/chart { Chart, Place, chart_count }
import ./deviation { Deviation }
import ./geometry { Outline, Point }
import ./problem { Problem }
import ./setter { Paper }
import ./syllabus { Exercise, Level }
import ./tides { Tide }

// Each part is spelled out, so that renaming a field or adding one changes no fingerprint.
fn point_text(point: Point) -> Text { "{point.x},{point.y}" }
fn outline_text(outline: Outline) -> Text { outline.corners.map(point_text).join(" ") }

fn place_text(place: Place) -> Text {
  "{place.name} {place.symbol.name} {point_text(place.position)}"
}

fn chart_lines(printed: Chart) -> List<Text> {
  var lines: List<Text> = [
    "{printed.number} {printed.title} {point_text(printed.title_position)}",
    "{printed.variation} {point_text(printed.rose)}",
  ]
  lines += printed.hazards.map(it => "{it.name} {it.danger.name} {outline_text(it.outline)}")
  lines += printed.places().map(place_text)
  lines += printed.soundings.map(it => "{it.metres} {point_text(it.position)}")
  lines + (printed.shallows + printed.land).map(layer => layer.map(outline_text).join(";"))
}

fn deviation_text(given: Deviation) -> Text {
  match given {
    :fixed(degrees) => "{degrees}"
    :by_card(card) => card.deviations.map(degrees => "{degrees}").join(",")
  }
}

fn problem_lines(posed: Problem) -> List<Text> {
  conditions = posed.conditions
  (stream, wind) = (conditions.stream(), conditions.wind)
  question: Text = match posed.question {
    :fix(sights) => sights.map(it => "{place_text(it.landmark)} {it.magnetic}").join(";")
    :estimate(run) => "{run.heading} for {run.minutes}"
    :steer => "steer"
    :passage(safe_waypoint) => "by {point_text(safe_waypoint)}"
  }

  [
    question,
    "{point_text(posed.start)} to {place_text(posed.goal)}",
    "{conditions.speed} {conditions.variation} {deviation_text(conditions.deviation)}",
    "{stream.set} {stream.rate} {wind.from} {wind.leeway}",
  ]
}

fn digest(lines: [Text]) -> Text { codec.hex(sha256.sha256(lines.join("\n"))[..6]) }

// This covers all that's printed on the chart, and every figure of its first 15 problems.
fn first_levels_fingerprint(paper: Paper) -> Text {
  var lines = chart_lines(paper.printed)
  for exercise in [Exercise.heading, :fix, :estimate, :steer, :passage] {
    for level in [Level.crew, :mate, :skipper] {
      lines.push("{exercise.name} {level.name}")
      lines += problem_lines(paper.problem(exercise, level))
    }
  }

  digest(lines)
}

fn almanac_lines(tide: Tide) -> List<Text> {
  :by_table(almanac) = tide else return []
  (diamond, leaves) = (almanac.diamond, almanac.leaves)
  diamond.rows.map(it => "{it.set} {it.springs} {it.neaps}") + [
    "{diamond.spring_range} {diamond.neap_range}",
    "{almanac.high_water} {almanac.range} {leaves.clock} {leaves.is_summer_time}",
  ]
}

// Navigator was published later. This covers its five problems, with their tables.
fn navigator_fingerprint(paper: Paper) -> Text {
  var lines = List<Text>()
  for exercise in [Exercise.heading, :fix, :estimate, :steer, :passage] {
    posed = paper.problem(exercise, :navigator)
    lines += problem_lines(posed) + almanac_lines(posed.conditions.tide)
  }

  digest(lines)
}

// Folio 0 is charts 1 to 100, and so on.
fn folio_fingerprints(folio: Int) -> (Text, Text) {
  var first_levels = List<Text>(), navigator = List<Text>()
  for number in 100 * folio + 1..=min(100 * folio + 100, chart_count) {
    paper = Paper(number)
    first_levels.push(first_levels_fingerprint(paper))
    navigator.push(navigator_fingerprint(paper))
  }

  (digest(first_levels), digest(navigator))
}

// These have a line for each folio. slow/every_chart.sh checks them all.
const first_levels_folios: Str = embed "folios.txt"
const navigator_folios: Str = embed "navigator_folios.txt"

fn is_as_published(folio: Int) -> Bool {
  folio_fingerprints(folio) == (first_levels_folios.lines()[folio], navigator_folios.lines()[folio])
}

test "the first and the last hundred charts are as they were published" {
  set_time_limit(120s)
  expect is_as_published(each(0, 99))
}

// The last three are charts whose first coast was too cramped, and was thrown away.
test first_levels_fingerprint {
  Paper(1)    => "96d069a9df57"
  Paper(2)    => "f19694c79f89"
  Paper(199)  => "5e157e081a5f"
  Paper(3570) => "a24b2ea1a716"
  Paper(5017) => "ee40f148625c"
  Paper(6152) => "8282a762a692"
  Paper(9999) => "755e2267801b"
  Paper(94)   => "cf9d99442b81"
  Paper(2401) => "72d382471ed6"
  Paper(9096) => "1db30ebbb329"
}

// The last two take more than one round of draws.
test navigator_fingerprint {
  Paper(1)    => "cf32d78155fb"
  Paper(102)  => "bc1d0b86e293"
  Paper(5755) => "fb01ee68b59a"
  Paper(9999) => "d37f30a4ead5"
  Paper(6068) => "4220d26709a8"
  Paper(9300) => "21095de370fa"
}

test "exercises and levels keep the names that old links and entries have for them" {
  expect ["heading", "fix", "estimate", "steer", "passage"].map(
    it => Exercise.from_name(it)?.label else ""
  ) == ["Heading", "Fix", "Estimate", "Steer", "Passage"]
  expect ["crew", "mate", "skipper", "navigator"].map(it => Level.from_name(it)?.label else "")
    == ["Crew", "Mate", "Skipper", "Navigator"]
}
