// When the pictures of one cell were taken. Dates belong to the ground, so splits don't touch them.
import ./grid { Quarter }

// Each of the parts has been covered by pictures that were newer than the whole cell's.
pub type Imagery { whole: Moment, parts: Map<List<Quarter>, Moment> }

pub fn Imagery.new(taken: Moment) -> Imagery {
  claim result.is_complete()
  claim every ground: List<Quarter> {
    every date: Moment { result.covers(ground, date) == (date <= taken) }
  }

  Imagery { whole: taken, parts: Map() }
}

// Every spot of this ground has pictures from this time or later.
pub fn Imagery.date_of(self, ground: [Quarter]) -> Moment {
  claim every date: Moment { @covers(ground, date) == (date <= result) }

  var newest = @whole
  for splits in 0..ground.size {
    if @parts.get(ground[..splits + 1]) is some(taken) and taken > newest { newest = taken }
  }

  newest
}

pub fn Imagery.add(edit self, ground: [Quarter], taken: Moment) {
  claim if (old self).is_complete() { @is_complete() }
  claim @follows_picture(old self, ground, taken)

  // Four quarters make a whole, so this may bring the ground around it up to date too.
  var splits = ground.size, date = taken
  while date > @date_of(ground[..splits]) {
    invariant if splits == ground.size { date == taken and identical(self, old self) }
    invariant if splits < ground.size {
      @follows_picture(old self, ground, taken)
        and every other: Moment { @covers_quarters(ground[..splits], other) == (other <= date) }
    }

    invariant if (old self).is_complete() {
      every other: List<Quarter> {
        @is_complete_at(other) or (splits < ground.size and other == ground[..splits])
      }
    }

    @raise(ground[..splits], date)
    if splits == 0 { return }
    splits -= 1
    date = @oldest_quarter(ground[..splits])
  }
}

fn Imagery.raise(edit self, shown: [Quarter], taken: Moment) {
  proved require not @covers(shown, taken)
  claim every ground: List<Quarter> {
    every date: Moment {
      @covers(ground, date)
        == ((old self).covers(ground, date) or (shown.is_prefix_of(ground) and date <= taken))
    }
  }

  if shown.is_empty() { @whole = taken } else { @parts[shown] = taken }
}

fn Imagery.oldest_quarter(self, ground: [Quarter]) -> Moment {
  claim every date: Moment { @covers_quarters(ground, date) == (date <= result) }

  north = min(@date_of(ground + [:nw]), @date_of(ground + [:ne]))
  south = min(@date_of(ground + [:sw]), @date_of(ground + [:se]))
  min(north, south)
}

// The rest are the terms that the claims use.

// Whether all of this ground has pictures from that date or later.
pub spec fn Imagery.covers(self, ground: [Quarter], date: Moment) -> Bool {
  date <= @whole or any part, taken in @parts {
    part.size > 0 and part.is_prefix_of(ground) and date <= taken
  }
}

spec fn Imagery.covers_quarters(self, ground: [Quarter], date: Moment) -> Bool {
  @covers(ground + [:nw], date)
    and @covers(ground + [:ne], date)
    and @covers(ground + [:sw], date)
    and @covers(ground + [:se], date)
}

// Pictures of all four quarters count as pictures of the whole.
pub spec fn Imagery.is_complete(self) -> Bool {
  every ground: List<Quarter> { @is_complete_at(ground) }
}

spec fn Imagery.is_complete_at(self, ground: [Quarter]) -> Bool {
  every date: Moment {
    if @covers_quarters(ground, date) { @covers(ground, date) }
  }
}

// No date goes back. All that the picture shows is at least that new, and the rest is no newer.
pub spec fn Imagery.follows_picture(
  self,
  before: Imagery,
  shown: [Quarter],
  taken: Moment,
) -> Bool {
  every ground: List<Quarter> {
    every date: Moment {
      if before.covers(ground, date) or (shown.is_prefix_of(ground) and date <= taken) {
        @covers(ground, date)
      } else {
        not @covers(ground, date) or (ground.size < shown.size and ground.is_prefix_of(shown))
      }
    }
  }
}
