// Why faultless working from the wrong figures turns a heading by just what each slip should.
part of slip

proof fn believed_water_track(real: Conditions, made: Slip, compass: Bearing) {
  spec believed = as_believed_on(compass, real, made)
  claim believed.water_track(compass) == mistaken_water_track(real, made, compass)

  prove believed.true_heading(compass)
    == (real.true_heading(compass) - compass_error(real, made, compass)).floor_mod(360)
}

proof fn believed_heading(real: Conditions, made: Slip, water_track: Bearing) {
  spec error = variation_error(real, made) + leeway_error(real, made, water_track)
  spec magnetic = (real.headings_for(water_track).magnetic + error).floor_mod(360)
  spec believed = as_believed(real, made).headings_for(water_track)
  claim believed.magnetic == magnetic
  claim if made is :deviation_backward | :both_backward {
    bearing.to_compass(magnetic, -real.deviation.on(:magnetic, magnetic))
      == compass_for(real, made, magnetic)
  } else {
    believed.compass == compass_for(real, made, magnetic)
  }
}

proof fn reciprocal_heading(real: Conditions, ahead: Bearing) {
  spec astern = (ahead + 180) % 360
  spec error = 180 + real.wind.push(ahead) - real.wind.push(astern)
  spec magnetic = (real.headings_for(ahead).magnetic + error).floor_mod(360)
  claim real.headings_for(bearing.reciprocal(ahead)).compass
    == compass_for(real, :reciprocal, magnetic)
}

proof fn believed_stream(real: Conditions, made: Slip) {
  spec believed = as_believed(real, made)
  claim believed.speed == real.speed
  claim believed.stream() == match made {
    :tide_reversed => Stream { ..real.stream(), set: (real.stream().set + 180) % 360 }
    :tide_forgotten => Stream {}
    else => looked_up(real, made)
  }
}
