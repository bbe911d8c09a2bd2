// Ranks the sources of a flagged range, so that a report can name the likeliest.
import ./flags { Cause, FlaggedRange }
import ./level { Decibels }
import ./survey { Survey }

// The level of the signal or harmonic that's behind a cause, if it's known and there's a threshold.
pub fn level_of(found: Survey, cause: Cause) -> Decibels? {
  require cause.source < found.sources.size
  claim (result is none) == (tenths_of(found, cause) is none)
  claim if result is some(level) { tenths_of(found, cause) == level.units }

  if found.policy.threshold is none { return none }
  own = try found.sources[cause.source].transmitter.level
  own - found.tuning.loss(cause.hit.route.harmonic)
}

spec fn tenths_of(found: Survey, cause: Cause) -> Int? {
  if found.policy.threshold is none { return none }
  source = try found.sources.get(cause.source)
  own = try source.transmitter.level
  own.units - found.tuning.tenths_lost(cause.hit.route.harmonic)
}

// A source of unknown level may be the strongest, so it comes first. Where levels don't decide, the
// likeliest has the lowest harmonic, then is direct and not folded, and then is the nearest.
pub fn likeliest_first(found: Survey, range: FlaggedRange) -> List<Cause> {
  require every cause in range.causes { cause.source < found.sources.size }
  claim is_permutation(result, range.causes)
  claim every i in 1..result.size { not is_likelier(found, result[i], result[i - 1]) }

  // With no levels to compare, the smaller key sorts faster.
  if found.policy.threshold is none {
    return range.causes.sorted_by(cause => rank_in_tie(found, cause))
  }

  range.causes.sorted_by(cause => {
    weakness = if level_of(found, cause) is some(level) {
      -i128(level.units)
    } else {
      i128.min_value()
    }

    (weakness, rank_in_tie(found, cause))
  })
}

fn rank_in_tie(found: Survey, cause: Cause) -> (Int, Bool, Int, Int) {
  require cause.source < found.sources.size

  route = cause.hit.route
  (route.harmonic, route.is_folded, found.sources[cause.source].meters_away, cause.source)
}

spec fn is_likelier(found: Survey, cause: Cause, other: Cause) -> Bool {
  match (tenths_of(found, cause), tenths_of(found, other)) {
    (none, some(_)) => return true
    (some(_), none) => return false
    (some(level), some(other_level)) if level != other_level => return level > other_level
    else => {}
  }

  route = cause.hit.route
  if route.harmonic != other.hit.route.harmonic { return route.harmonic < other.hit.route.harmonic }
  if route.is_folded != other.hit.route.is_folded { return not route.is_folded }
  found.sources.get(cause.source) is some(source)
    and found.sources.get(other.source) is some(other_source)
    and source.meters_away < other_source.meters_away
}
