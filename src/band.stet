// The band that the receiver samples, and how it's cut into channels that are numbered from 0.
import ./folding { Width }
import ./hertz { Hertz }
import ./span { Span }

// Channel 0 is at the band's bottom edge if the order is ascending, and otherwise at its top.
pub type Order = ascending | descending

// Channel 0 either begins at the band's edge, or is centered on it as the first bin of an FFT is.
pub table Alignment | half_channels_back: Int {
  edge              | 0
  center            | 1
}

// A channel's width needn't be whole hertz, so it's never worked out. It's at least one hertz.
pub data Band { start: Hertz, width: Width, channel_count: Int, order: Order, alignment: Alignment }
  where 1 <= channel_count <= width

pub fn Band.frequencies(self) -> Span { Span { low: @start, high: @start + @width } }

// Whether a tone, once it's sampled, falls in this channel or on one of its edges.
pub spec fn Band.hears(self, channel: Int, tone: Int) -> Bool {
  image = folding.alias(@offset_of(tone), @width)
  0 <= channel < @channel_count and @overlaps(channel, image, image)
}

spec fn Band.offset_of(self, tone: Int) -> Int {
  if @order == :ascending { tone - @start } else { @start + @width - tone }
}

// Whether any part of a channel is between these offsets. Both sides are multiplied by twice the
// number of channels, to keep the channel's edges whole.
spec fn Band.overlaps(self, channel: Int, low: Int, high: Int) -> Bool {
  @near_edge(channel) <= @scaled(high) and @scaled(low) <= @near_edge(channel + 1)
}

spec fn Band.scaled(self, offset: Int) -> Int { offset * 2 * @channel_count }

// A channel's scaled edge, on channel 0's side. It doesn't use Alignment's column, which the code
// does, so that a slip in that table can't change both.
spec fn Band.near_edge(self, channel: Int) -> Int {
  match @alignment {
    :edge => 2 * channel * @width
    :center => (2 * channel - 1) * @width
  }
}

// Returns the channels that a signal spoils. With centered channels there may be none, since the
// last one ends half a channel short of the band's edge.
pub fn Band.channels_hearing(self, signal: Span) -> Span? {
  claim every channel: Int {
    (result is some(channels) and channels.has(channel))
      == any tone in signal.low..=signal.high { @hears(channel, tone) }
  }

  offsets = @offsets_of(signal)
  images = folding.fold(offsets, @width)
  prove every channel in 0..@channel_count {
    if @overlaps(channel, images.low, images.high) {
      any tone in signal.low..=signal.high { @hears(channel, tone) }
    }
  } by {
    spec image = @shared_image(channel, images)

    // This image is in the channel, and `fold` claims that some tone of the signal lands on it.
    prove images.has(image) and @overlaps(channel, image, image)
    prove every offset in offsets.low..=offsets.high {
      if folding.alias(offset, @width) == image {
        any tone in signal.low..=signal.high { @hears(channel, tone) }
      }
    } by {
      spec source = if @order == :ascending { @start + offset } else { @start + @width - offset }
      prove signal.low <= source <= signal.high and @hears(channel, source)
    }
  }

  @channels_overlapping(images)
}

// A whole number of hertz that's in both a channel and the images that overlap it.
spec fn Band.shared_image(self, channel: Int, images: Span) -> Int {
  claim if @overlaps(channel, images.low, images.high) {
    images.low <= result <= images.high and @overlaps(channel, result, result)
  }

  max(images.low, @near_edge(channel).ceil_div(2 * @channel_count))
}

// Measures a signal from the band's edge at channel 0.
fn Band.offsets_of(self, signal: Span) -> Span {
  top = @start + @width
  match @order {
    :ascending => Span { low: signal.low - @start, high: signal.high - @start }
    :descending => Span { low: top - signal.high, high: top - signal.low }
  }
}

fn Band.channels_overlapping(self, offsets: Span) -> Span? {
  require 0 <= offsets.low, offsets.high <= @width
  claim every channel: Int {
    (result is some(channels) and channels.has(channel))
      == (0 <= channel < @channel_count and @overlaps(channel, offsets.low, offsets.high))
  }

  shift = @alignment.half_channels_back * @width
  low = i128(offsets.low) * 2 * @channel_count + shift
  high = i128(offsets.high) * 2 * @channel_count + shift

  // Taking 1 from `low` brings in the channel that ends exactly there.
  first = Int((low - 1).floor_div(2 * @width))
  last = Int(high.floor_div(2 * @width))
  Span { low: first, high: last }.within(Span { low: 0, high: @channel_count - 1 })
}

// Returns the part of the band that these channels cover, rounded outward to whole hertz.
pub fn Band.frequencies_of(self, channels: Span) -> Span {
  require 0 <= channels.low, channels.high < @channel_count
  claim never panics
  claim @start <= result.low and result.high <= @start + @width

  // Each end is the nearest whole hertz that leaves none of the channels out.
  spec near_offset = min(@offset_of(result.low), @offset_of(result.high))
  spec far_offset = max(@offset_of(result.low), @offset_of(result.high))
  claim @scaled(near_offset) <= max(@near_edge(channels.low), 0) < @scaled(near_offset + 1)
  claim @scaled(far_offset - 1) < @near_edge(channels.high + 1) <= @scaled(far_offset)

  // Whoever avoids these frequencies avoids every tone in the band that these channels hear.
  claim every channel in channels.low..=channels.high {
    every tone in @start..=(@start + @width) {
      if @hears(channel, tone) { result.has(tone) }
    }
  }

  // The half of a centered channel 0 that's outside the band only mirrors its other half.
  near_edge = max(2 * channels.low - @alignment.half_channels_back, 0)
  far_edge = 2 * (channels.high + 1) - @alignment.half_channels_back
  near = @width.mul_div(near_edge, 2 * @channel_count, :floor) else panic("it's in the band")
  far = @width.mul_div(far_edge, 2 * @channel_count, :ceiling) else panic("it's in the band")
  match @order {
    :ascending => Span { low: @start + near, high: @start + far }
    :descending => Span { low: @start + @width - far, high: @start + @width - near }
  }
}
