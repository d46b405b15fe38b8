import ../rules/samples { almanac, card }
import ../rules/tides { Departure }

fn lines(lookup: Lookup) -> List<Text> { lookup.steps.map(it => "{it.label}: {it.value}") }

test "a stream is looked up by summer time, on a range between neaps and springs" {
  expect lines(in_streams(almanac)) == [
    "1245 summer time, less an hour: 1145 UT",
    "1145 UT, from HW at 1015: 1 h 30 min after",
    "Tidal hour, 1145 to 1244 UT: HW+2",
    "Rates at HW+2: springs 2.3, neaps 1.2",
    "Range 3.6 m, from 2.4 to 4.8: 1.2 ÷ 2.4 of the way",
    "1.2 + (2.3 − 1.2) × 1.2 ÷ 2.4, rounded: 1.8 kn",
    "Stream: 250°T, 1.8 kn",
  ]
  expect in_streams(almanac).rows == ["HW+2"]
}

test "a stream is looked up by UT, at neaps or at springs" {
  (range, range_line, rate) = each((24, "2.4 m: at neaps", "0.9"), (48, "4.8 m: at springs", "1.8"))
  expect lines(in_streams(Almanac { ..almanac, range, leaves: Departure { clock: 8 * 60 + 44 } }))
    == [
      "0844 UT, from HW at 1015: 1 h 31 min before",
      "Tidal hour, 0745 to 0844 UT: HW−2",
      "Rates at HW−2: springs 1.8, neaps 0.9",
      "Range {range_line}",
      "Stream: 085°T, {rate} kn",
    ]
}

test "the card is interpolated through north, in either column" {
  expect lines(in_card(card, :compass, 345))
    == ["Card at 330°C: 5°W", "Card at 000°C: 2°W", "345°C is 15 ÷ 30 of the way: 3.50°W"]
  expect lines(in_card(card, :magnetic, 0))
    == ["Card at 358°M: 2°W", "Card at 031°M: 1°E", "000°M is 2 ÷ 33 of the way: 1.82°W"]
  expect in_card(card, :compass, 345).rows == ["330°C", "000°C"]
  expect in_card(card, :magnetic, 359).rows == ["000°C", "030°C"]
}

test "a heading that's on the card uses one row" {
  expect in_card(card, :magnetic, 64)
    == Lookup { steps: [fact("Card at 064°M", "4°E")], rows: ["060°C"] }
}
