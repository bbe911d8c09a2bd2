// Why adding up the widths of compact ranges counts each flagged channel once.
part of flags

pub proof fn widths_add_up(ranges: [FlaggedRange], channel_count: Int) {
  require is_compact(ranges), channel_count >= 0
  require every range in ranges {
    0 <= range.channels.low and range.channels.high < channel_count
  }

  claim ranges.sum(range => range.channels.high - range.channels.low + 1)
    == count_flagged(ranges, channel_count)

  last = ranges.last() else return
  earlier = ranges[..ranges.size - 1]
  low = last.channels.low
  end = last.channels.high + 1

  widths_add_up(earlier, low)
  range_list_join(0, end, channel_count)
  count_same(
    range_list(0, low),
    channel => is_flagged(ranges, channel),
    channel => is_flagged(earlier, channel),
  )
  prove range_list(low, end).count(channel => is_flagged(ranges, channel)) == end - low

  // No channel past the last range is flagged.
  prove range_list(end, channel_count).count(channel => is_flagged(ranges, channel)) == 0
}
