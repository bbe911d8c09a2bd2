// The lemmas behind the claims on counting and widening ranges.
part of flags

// Adding up the widths of compact ranges counts each flagged channel once.
pub proof fn widths_add_up(ranges: [FlaggedRange], channel_count: Int) {
  require is_compact(ranges), channel_count >= 0
  require every range in ranges {
    0 <= range.channels.low and range.channels.high < channel_count
  }

  claim ranges.sum(range => range.channels.high - range.channels.low + 1)
    == count_flagged(ranges, channel_count)

  last = ranges.last() else return
  earlier = ranges[..ranges.size - 1]
  low = last.channels.low
  end = last.channels.high + 1

  // The channels are counted in three parts: before the last range, in it and past it.
  range_list_join(0, end, channel_count)
  widths_add_up(earlier, low)
  count_same(
    range_list(0, low),
    channel => is_flagged(ranges, channel),
    channel => is_flagged(earlier, channel),
  )
  prove range_list(low, end).count(channel => is_flagged(ranges, channel)) == end - low

  // No channel past the last range is flagged.
  prove range_list(end, channel_count).count(channel => is_flagged(ranges, channel)) == 0
}

spec fn is_near(ranges: [FlaggedRange], guard: Int, channel: Int) -> Bool {
  any range in ranges {
    range.channels.low - guard <= channel <= range.channels.high + guard
  }
}

// What `widen` has made of the ranges that it has been through.
spec fn is_widening_of(
  widened: [FlaggedRange],
  done: [FlaggedRange],
  guard: Int,
  channel_count: Int,
) -> Bool {
  (every channel: Int {
    is_flagged(widened, channel) == (0 <= channel < channel_count and is_near(done, guard, channel))
  })
    and (every cause: Cause { has_cause(widened, cause) == has_cause(done, cause) })
    and (every range in widened { range.is_explained(guard, channel_count) })
    and is_compact(widened)
    and if widened.last() is some(last) {
      done.last() is some(latest) and last.channels.low <= max(latest.channels.low - guard, 0)
    }
}

proof fn near_means_within_guard(ranges: [FlaggedRange], guard: Size) {
  claim every channel: Int {
    is_near(ranges, guard, channel) == any flagged: Int {
      channel - guard <= flagged <= channel + guard and is_flagged(ranges, flagged)
    }
  } by {
    // The range's channel that's nearest to this one is within the guard if any is.
    prove every range in ranges {
      is_flagged(ranges, max(range.channels.low, min(channel, range.channels.high)))
    }
  }
}
