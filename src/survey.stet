// Surveys a whole register: the ranges to flag, their sources, the list for review and the counts.
part proofs/survey

import ./delimited { Table }
import ./fact { Doubt }
import ./fate {
  has_unknowns, is_active_and_near, is_in_doubt, is_inactive_or_far, is_kept, is_ruled_out, is_weak,
  judge, needs_review,
}
import ./flags { FlaggedRange }
import ./guard { Guard }
import ./level { Decibels }
import ./licenses { Licenses }
import ./policy { Policy }
import ./prediction { Arrival, Emission, Route, Tuning }
import ./receiver { Receiver }
import ./sites { Sites }
import ./span { Span }
import ./transmitters { Transmitter }

// A transmitter that's known to be active and near, and isn't known to be too weak.
pub data Source { transmitter: Transmitter, emission: Emission, meters_away: Int }

pub fn Source.arrival(self) -> Arrival {
  Arrival { emission: @emission, level: @transmitter.level }
}

// `channels` are those that the transmitter would spoil, as far as its signal is known.
pub data Review { transmitter: Transmitter, channels: List<Span>, is_flagged: Bool }

// `tuning` and `policy` are those that it was made with. The causes in `ranges` refer to `sources`
// by position.
pub data Survey {
  tuning: Tuning,
  policy: Policy,
  sources: List<Source>,
  ranges: List<FlaggedRange>,
  reviews: List<Review>,
  inactive_count: Int,
  too_far_count: Int,
  too_weak_count: Int,
}

pub spec fn would_spoil(
  transmitter: Transmitter,
  tuning: Tuning,
  policy: Policy,
  channel: Int,
) -> Bool {
  transmitter.emission is :known(emission) and any route: Route {
    tuning.spoils(Arrival { emission, level: transmitter.level }, policy.threshold, route, channel)
  }
}

// A review lists just the channels that its transmitter would spoil, as compact ranges.
pub spec fn Review.has_right_channels(self, tuning: Tuning, policy: Policy) -> Bool {
  (every i in 1..@channels.size { @channels[i - 1].high + 1 < @channels[i].low })
    and every channel: Int {
      (any span in @channels { span.has(channel) })
        == would_spoil(@transmitter, tuning, policy, channel)
    }
}

pub fn survey(register: [Transmitter], telescope: Receiver, policy: Policy) -> Survey {
  spec tuning = telescope.tuning
  claim result.tuning == tuning and result.policy == policy

  // Whatever an active transmitter nearby spoils is flagged, so to drop a weak one loses nothing.
  claim every transmitter in register {
    if is_active_and_near(transmitter, telescope) and transmitter.emission is :known(emission) {
      every route: Route, channel: Int {
        if tuning.spoils(
          Arrival { emission, level: transmitter.level },
          policy.threshold,
          route,
          channel,
        ) {
          flags.is_flagged(result.ranges, channel)
        }
      }
    }
  }

  // Nothing else is: a flag comes from a source or its guard, and each source is such a
  // transmitter.
  claim every channel: Int {
    flags.is_flagged(result.ranges, channel)
      == flags.is_given_up(tuning, policy, result.sources.map(source => source.arrival()), channel)
  }

  claim every source in result.sources {
    register.has(source.transmitter)
      and is_active_and_near(source.transmitter, telescope)
      and source.transmitter.emission == :known(source.emission)
      and source.transmitter.meters_away == :known(source.meters_away)
      and source.arrival().emission == source.emission
      and source.arrival().level == source.transmitter.level
  }

  // Each of them is a source once, in the register's order.
  claim result.sources.map(source => source.transmitter)
    == register.filter(transmitter => is_kept(transmitter, telescope, policy))

  // A range's causes point at the right sources.
  claim every at, source in result.sources {
    every route: Route, channel: Int {
      flags.traces(result.ranges, at, route, channel)
        == tuning.spoils(source.arrival(), policy.threshold, route, channel)
    }
  }

  // A transmitter with no known location, or any other hole, is reviewed unless it's ruled out.
  claim every transmitter in register {
    if has_unknowns(transmitter) and not is_ruled_out(transmitter, telescope, policy) {
      any review in result.reviews { review.transmitter == transmitter }
    }
  }

  // No threshold can rule out one whose location is unknown, unless it's inactive anyway.
  claim every transmitter in register {
    if transmitter.meters_away is :unknown(_) and transmitter.is_active is not :known(false) {
      any review in result.reviews { review.transmitter == transmitter }
    }
  }

  // Nobody else is reviewed, and nobody twice.
  claim result.reviews.map(review => review.transmitter)
    == register.filter(transmitter => needs_review(transmitter, telescope, policy))

  claim every review in result.reviews {
    review.has_right_channels(telescope.tuning, policy)
      and review.is_flagged == is_kept(review.transmitter, telescope, policy)
  }

  // Nobody who trusts a review's mark is left with a spoiled channel.
  claim every review in result.reviews {
    every channel: Int {
      if review.is_flagged and any span in review.channels { span.has(channel) } {
        flags.is_flagged(result.ranges, channel)
      }
    }
  }

  // One that's both inactive and too far counts as inactive.
  claim result.inactive_count == register.count(each => each.is_active is :known(false))
  claim result.too_far_count == register.count(each => {
    is_inactive_or_far(each, telescope) and each.is_active is not :known(false)
  })

  claim result.too_weak_count == register.count(each => {
    is_weak(each, policy) and not is_inactive_or_far(each, telescope)
  })

  claim result.in_doubt_count() == register.count(each => is_in_doubt(each, telescope, policy))

  // No transmitter vanishes, and none is counted twice.
  claim register.size
      == result.sources.size
        + result.inactive_count
        + result.too_far_count
        + result.too_weak_count
        + result.in_doubt_count() by {
    each_has_one_fate(register, telescope, policy)
  }

  claim every range in result.ranges { range.is_in_bounds(tuning, result.sources.size) }
  claim every range in result.ranges {
    range.is_explained(policy.guard.channels, tuning.band.channel_count)
  }

  claim flags.is_compact(result.ranges)

  // The number of channels to ignore counts each flagged channel once.
  claim result.flagged_count() == flags.count_flagged(result.ranges, tuning.band.channel_count) by {
    flags.widths_add_up(result.ranges, tuning.band.channel_count)
  }

  sources = register.filter_map(transmitter => source_of(transmitter, telescope, policy))
  spoiled = flags.flag(telescope.tuning, policy.threshold, sources.map(source => source.arrival()))
  Survey {
    tuning: telescope.tuning,
    policy,
    ranges: flags.widen(spoiled, policy.guard.channels, telescope.tuning.band.channel_count),
    sources,
    reviews: reviews_of(register, telescope, policy),
    inactive_count: register.count(each => judge(each, telescope, policy) is :inactive),
    too_far_count: register.count(each => judge(each, telescope, policy) is :too_far),
    too_weak_count: register.count(each => judge(each, telescope, policy) is :too_weak),
  }
}

fn source_of(transmitter: Transmitter, telescope: Receiver, policy: Policy) -> Source? {
  :kept(emission, meters_away) = judge(transmitter, telescope, policy) else return none
  Source { transmitter, emission, meters_away }
}

fn reviews_of(register: [Transmitter], telescope: Receiver, policy: Policy) -> List<Review> {
  claim result.count(review => not review.is_flagged)
    == register.count(each => is_in_doubt(each, telescope, policy))

  register.filter_map(transmitter => review_of(transmitter, telescope, policy))
}

fn review_of(transmitter: Transmitter, telescope: Receiver, policy: Policy) -> Review? {
  claim (result is not none) == needs_review(transmitter, telescope, policy)
  claim if result is some(review) {
    review.transmitter == transmitter
      and review.has_right_channels(telescope.tuning, policy)
      and review.is_flagged == is_kept(transmitter, telescope, policy)
  }

  is_flagged = match judge(transmitter, telescope, policy) {
    :inactive | :too_far | :too_weak => return none
    :kept(_, _) if transmitter.bandwidth_doubt is none and transmitter.power_doubt is none =>
      return none
    :kept(_, _) => true
    :in_doubt => false
  }

  channels = match transmitter.emission {
    :known(emission) => {
      flags.flag(telescope.tuning, policy.threshold, [
        Arrival { emission, level: transmitter.level },
      ]).map(range => range.channels)
    }
    :unknown(_) => List<Span>()
  }

  Review { transmitter, channels, is_flagged }
}

pub fn Review.doubts(self) -> List<Doubt> {
  claim result.is_empty() == not has_unknowns(@transmitter)
  claim every doubt: Doubt {
    result.has(doubt)
      == (@transmitter.meters_away == :unknown(doubt)
        or @transmitter.is_active == :unknown(doubt)
        or @transmitter.emission == :unknown(doubt)
        or @transmitter.bandwidth_doubt == doubt
        or @transmitter.power_doubt == doubt)
  }

  var doubts = List<Doubt>()
  if @transmitter.meters_away is :unknown(doubt) { doubts.push(doubt) }
  if @transmitter.is_active is :unknown(doubt) { doubts.push(doubt) }
  if @transmitter.emission is :unknown(doubt) { doubts.push(doubt) }
  if @transmitter.bandwidth_doubt is some(doubt) { doubts.push(doubt) }
  if @transmitter.power_doubt is some(doubt) { doubts.push(doubt) }
  doubts
}

pub fn Survey.flagged_count(self) -> Int {
  @ranges.sum(range => range.channels.high - range.channels.low + 1)
}

pub fn Survey.in_doubt_count(self) -> Int { @reviews.count(review => not review.is_flagged) }
