// Why a heading that's worked from the card is never more than 1° out when it's steered.
part of deviation

pub proof fn reads_back(card: Card, magnetic: Bearing, allowed: CompassError, met: CompassError) {
  spec compass = (magnetic - allowed).floor_mod(360)

  require is_read_from(allowed, card, :magnetic, magnetic)
  require is_read_from(met, card, :compass, (magnetic - allowed).floor_mod(360))

  claim (met - allowed).abs() <= 1

  row = card.last_reached(:magnetic, magnetic)
  (first, second) = (card.deviations[row.floor_mod(12)], card.deviations[(row + 1).floor_mod(12)])
  past = magnetic - 30 * row - first
  lands_between(first, second, past, allowed)

  // The compass heading lies between the same two rows.
  prove compass == 30 * row.floor_mod(12) + past + first - allowed
  prove is_interpolated(met, first, second, past + first - allowed, 30)
}

proof fn lands_between(
  first: CompassError,
  second: CompassError,
  past: Int,
  allowed: CompassError,
) {
  require (second - first).abs() <= 5 and 0 <= past < 30 + second - first
  require is_interpolated(allowed, first, second, past, 30 + second - first)
  claim 0 <= past + first - allowed < 30
}
