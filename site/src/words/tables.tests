import ../rules/samples { crossing, fixing, tabled_crossing }

fn lines(listing: Listing) -> List<Text> { listing.rows.map(cells => cells.join(" ")) }

expect listings(crossing) == [] and listings(fixing) == []

test "the streams are listed from HW−6 to HW+6, with the mean ranges" {
  listing = listings(tabled_crossing)[0]
  expect listing.note == "Rates in knots. Mean ranges: springs 4.8 m, neaps 2.4 m."
  expect listing.rows.size == 13
  expect [0, 4, 6, 8, 12].map(i => lines(listing)[i]) == [
    "HW−6 020°T 0.8 0.4", "HW−2 085°T 1.8 0.9", "HW 170°T 0.6 0.3", "HW+2 250°T 2.3 1.2",
    "HW+6 005°T 0.7 0.4",
  ]
}

test "the card lists every 30° by compass" {
  expect lines(listings(tabled_crossing)[1]) == [
    "000°C 2°W 358°M", "030°C 1°E 031°M", "060°C 4°E 064°M", "090°C 6°E 096°M",
    "120°C 6°E 126°M", "150°C 5°E 155°M", "180°C 2°E 182°M", "210°C 1°W 209°M",
    "240°C 4°W 236°M", "270°C 6°W 264°M", "300°C 6°W 294°M", "330°C 5°W 325°M",
  ]
}

test "no deviation is neither east nor west" {
  expect lines(deviations(Card { deviations: [0; 12] }))[1] == "030°C 0° 030°M"
}
