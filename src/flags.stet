// Gathers the hits of many transmitters into a compact list of channel ranges.
part proofs/flags

import ./level { Decibels }
import ./policy { Policy }
import ./prediction { Arrival, Hit, Route, Tuning }
import ./span { Span }

// `source` is a position in the list of arrivals that was given to `flag`.
pub data Cause { source: Size, hit: Hit }
pub data FlaggedRange { channels: Span, causes: List<Cause> }

pub spec fn is_flagged(ranges: [FlaggedRange], channel: Int) -> Bool {
  any range in ranges { range.channels.has(channel) }
}

pub spec fn is_spoiled(
  tuning: Tuning,
  threshold: Decibels?,
  arrivals: [Arrival],
  channel: Int,
) -> Bool {
  any source in 0..arrivals.size {
    any route: Route { tuning.spoils(arrivals[source], threshold, route, channel) }
  }
}

// Whether this is one of the band's channels, and is spoiled or within the guard of one that is.
pub spec fn is_given_up(tuning: Tuning, policy: Policy, arrivals: [Arrival], channel: Int) -> Bool {
  guard = policy.guard.channels
  0 <= channel < tuning.band.channel_count and any spoiled: Int {
    channel - guard <= spoiled <= channel + guard
      and is_spoiled(tuning, policy.threshold, arrivals, spoiled)
  }
}

spec fn is_hit(causes: [Cause], channel: Int) -> Bool {
  any cause in causes { cause.hit.channels.has(channel) }
}

spec fn is_nearly_hit(causes: [Cause], guard: Int, channel: Int) -> Bool {
  any cause in causes {
    cause.hit.channels.low - guard <= channel <= cause.hit.channels.high + guard
  }
}

pub spec fn blames(causes: [Cause], source: Int, route: Route, channel: Int) -> Bool {
  any cause in causes {
    cause.source == source and cause.hit.route == route and cause.hit.channels.has(channel)
  }
}

pub spec fn traces(ranges: [FlaggedRange], source: Int, route: Route, channel: Int) -> Bool {
  any range in ranges { blames(range.causes, source, route, channel) }
}

spec fn has_cause(ranges: [FlaggedRange], cause: Cause) -> Bool {
  any range in ranges { range.causes.has(cause) }
}

// The ranges are in order, with at least one clean channel between any two.
pub spec fn is_compact(ranges: [FlaggedRange]) -> Bool {
  every i in 1..ranges.size { ranges[i - 1].channels.high + 1 < ranges[i].channels.low }
}

// A range has its causes' channels, and just those others that are within the guard of one.
pub spec fn FlaggedRange.is_explained(self, guard: Int, channel_count: Int) -> Bool {
  (every cause in @causes {
    @channels.has(cause.hit.channels.low) and @channels.has(cause.hit.channels.high)
  })
    and every channel: Int {
      @channels.has(channel)
        == (0 <= channel < channel_count and is_nearly_hit(@causes, guard, channel))
    }
}

// Until it gets its guard, a range has exactly the channels of its causes.
pub spec fn FlaggedRange.is_unwidened(self) -> Bool {
  every channel: Int {
    @channels.has(channel) == any cause in @causes { cause.hit.channels.has(channel) }
  }
}

// A range's channels and sources all exist, so a report can look them up.
pub spec fn FlaggedRange.is_in_bounds(self, tuning: Tuning, source_count: Int) -> Bool {
  0 <= @channels.low
    and @channels.high < tuning.band.channel_count
    and every cause in @causes { cause.source < source_count }
}

pub spec fn count_flagged(ranges: [FlaggedRange], channel_count: Int) -> Int {
  range_list(0, channel_count).count(channel => is_flagged(ranges, channel))
}

pub fn flag(tuning: Tuning, threshold: Decibels?, arrivals: [Arrival]) -> List<FlaggedRange> {
  // No spoiled channel is missed, and no clean one is flagged.
  claim every channel: Int {
    is_flagged(result, channel) == is_spoiled(tuning, threshold, arrivals, channel)
  }

  // A transmitter is blamed for just the channels that it spoils, and by the right route.
  claim every source: Int, route: Route, channel: Int {
    traces(result, source, route, channel)
      == (0 <= source < arrivals.size
        and tuning.spoils(arrivals[source], threshold, route, channel))
  }

  claim every range in result { range.is_unwidened() }
  claim every range in result { range.is_in_bounds(tuning, arrivals.size) }
  claim is_compact(result)

  ranges = merge(causes_of(tuning, threshold, arrivals))
  prove every range in ranges { range.is_in_bounds(tuning, arrivals.size) } by {
    prove is_flagged(ranges, range.channels.low) and is_flagged(ranges, range.channels.high)
    prove every cause in range.causes { cause.source < arrivals.size } by {
      prove traces(ranges, cause.source, cause.hit.route, cause.hit.channels.low)
    }
  }

  ranges
}

fn causes_of(tuning: Tuning, threshold: Decibels?, arrivals: [Arrival]) -> List<Cause> {
  claim every channel: Int {
    is_hit(result, channel) == is_spoiled(tuning, threshold, arrivals, channel)
  }

  claim every source: Int, route: Route, channel: Int {
    blames(result, source, route, channel)
      == (0 <= source < arrivals.size
        and tuning.spoils(arrivals[source], threshold, route, channel))
  }

  var causes = List<Cause>()
  for at, arrival in arrivals {
    causes.append(tuning.predict(arrival, threshold).map(hit => Cause { source: at, hit }))
  }

  causes
}

fn merge(causes: [Cause]) -> List<FlaggedRange> {
  claim every channel: Int { is_flagged(result, channel) == is_hit(causes, channel) }
  claim every source: Int, route: Route, channel: Int {
    traces(result, source, route, channel) == blames(causes, source, route, channel)
  }

  claim every range in result { range.is_unwidened() }
  claim is_compact(result)

  in_order = causes.sorted_by(cause => cause.hit.channels.low)
  var ranges = List<FlaggedRange>()
  for at, cause in in_order {
    invariant every other: Cause {
      in_order[..at].has(other) == any range in ranges { range.causes.has(other) }
    }

    invariant every range in ranges { range.is_unwidened() }
    invariant is_compact(ranges)
    invariant if ranges.last() is some(last) {
      every later in in_order[at..] { last.channels.low <= later.hit.channels.low }
    }

    add(edit ranges, FlaggedRange { channels: cause.hit.channels, causes: [cause] })
  }

  ranges
}

// Joins a range to the last one if they overlap or adjoin, and otherwise puts it after that one.
fn add(edit ranges: List<FlaggedRange>, take range: FlaggedRange) {
  proved require if ranges.last() is some(last) { last.channels.low <= range.channels.low }

  if edit ranges.last() is some(last) and range.channels.low - 1 <= last.channels.high {
    last.channels.high = max(last.channels.high, range.channels.high)
    last.causes.append(range.causes)
  } else {
    ranges.push(range)
  }
}

// Adds `guard` channels to both ends of each range, as far as the band goes. Ranges that then
// overlap or adjoin become one. A cause keeps just the channels that its signal overlaps.
pub fn widen(
  take ranges: List<FlaggedRange>,
  guard: Size,
  channel_count: Int,
) -> List<FlaggedRange> {
  proved require is_compact(ranges)
  proved require every range in ranges {
    range.is_unwidened() and 0 <= range.channels.low and range.channels.high < channel_count
  }

  // Every channel within the guard of a flagged one is flagged, and no other is.
  claim every channel: Int {
    is_flagged(result, channel)
      == (0 <= channel < channel_count and any flagged: Int {
        channel - guard <= flagged <= channel + guard and is_flagged(old ranges, flagged)
      })
  }

  claim every channel: Int {
    if is_flagged(old ranges, channel) { is_flagged(result, channel) }
  }

  // No cause is lost, changed or made up.
  claim every cause: Cause { has_cause(result, cause) == has_cause(old ranges, cause) }
  claim every source: Int, route: Route, channel: Int {
    traces(result, source, route, channel) == traces(old ranges, source, route, channel)
  }

  claim every range in result { range.is_explained(guard, channel_count) }
  claim is_compact(result)
  claim if guard == 0 { result == old ranges }

  if guard == 0 { return ranges }

  proof near_means_within_guard(ranges, guard)

  var widened = List<FlaggedRange>()
  for at, range in take ranges {
    invariant is_widening_of(widened, (old ranges)[..at], guard, channel_count)

    add(edit widened, range.with_guard(guard, channel_count))
  }

  widened
}

fn FlaggedRange.with_guard(take self, guard: Size, channel_count: Int) -> FlaggedRange {
  proved require @is_unwidened(), 0 <= @channels.low, @channels.high < channel_count
  claim result.is_explained(guard, channel_count)

  low = max(@channels.low - guard, 0)
  high = min(@channels.high + guard, channel_count - 1)
  FlaggedRange { channels: Span { low, high }, causes: @causes }
}
