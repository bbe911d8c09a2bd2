// Surveys a whole register: the ranges to flag, their sources, the list for review and the counts.
part proofs/survey

import ./delimited { Table }
import ./fact { Doubt }
import ./fate {
  has_unknowns, is_active_and_near, is_in_doubt, is_inactive_or_far, is_kept, is_weak, judge,
  needs_review,
}
import ./flags { FlaggedRange }
import ./guard { Guard }
import ./level { Decibels }
import ./licenses { Licenses }
import ./policy { Policy }
import ./prediction { Arrival, Emission, Route, Tuning }
import ./receiver { Receiver }
import ./sites { Sites }
import ./span { Span }
import ./transmitters { Transmitter }

// A transmitter that's known to be active and near, and isn't known to be too weak.
pub data Source { transmitter: Transmitter, emission: Emission, meters_away: Int }

pub fn Source.arrival(self) -> Arrival {
  Arrival { emission: @emission, level: @transmitter.level }
}

// `channels` are those that the transmitter would spoil, as far as its signal is known.
pub data Review { transmitter: Transmitter, channels: List<Span>, is_flagged: Bool }

// `tuning` and `policy` are those that it was made with. The causes in `ranges` refer to `sources`
// by position.
pub data Survey {
  tuning: Tuning,
  policy: Policy,
  sources: List<Source>,
  ranges: List<FlaggedRange>,
  reviews: List<Review>,
  inactive_count: Int,
  too_far_count: Int,
  too_weak_count: Int,
}

pub fn survey(register: [Transmitter], telescope: Receiver, policy: Policy) -> Survey {
  // Whatever an active transmitter nearby spoils is flagged, so to drop a weak one loses nothing.
  claim every transmitter in register {
    every channel: Int {
      if is_active_and_near(transmitter, telescope)
          and would_spoil(transmitter, telescope.tuning, policy, channel) {
        flags.is_flagged(result.ranges, channel)
      }
    }
  }

  // A transmitter with no known location is listed for review, unless it's inactive anyway. No
  // threshold can rule it out.
  claim every transmitter in register {
    if transmitter.meters_away is :unknown(_) and transmitter.is_active is not :known(false) {
      any review in result.reviews { review.transmitter == transmitter }
    }
  }

  // Nobody who trusts a review's mark is left with a spoiled channel.
  claim every review in result.reviews {
    every channel: Int {
      if review.is_flagged and any span in review.channels { span.has(channel) } {
        flags.is_flagged(result.ranges, channel)
      }
    }
  }

  // No transmitter vanishes, and none is counted twice.
  claim register.size
      == result.sources.size
        + result.inactive_count
        + result.too_far_count
        + result.too_weak_count
        + result.in_doubt_count() by {
    each_has_one_fate(register, telescope, policy)
  }

  // The rest say exactly what each part of the result is.
  claim result.tuning == telescope.tuning and result.policy == policy
  claim are_right_sources(result.sources, register, telescope, policy)
  claim are_right_ranges(result.ranges, result.sources, telescope.tuning, policy)
  claim are_right_reviews(result.reviews, register, telescope, policy)
  claim result.has_right_counts(register, telescope, policy)
  spec channel_count = telescope.tuning.band.channel_count
  claim result.flagged_count() == flags.count_flagged(result.ranges, channel_count) by {
    flags.widths_add_up(result.ranges, channel_count)
  }

  sources = sources_of(register, telescope, policy)
  Survey {
    tuning: telescope.tuning,
    policy,
    ranges: ranges_of(sources, telescope.tuning, policy),
    sources,
    reviews: reviews_of(register, telescope, policy),
    inactive_count: register.count(each => judge(each, telescope, policy) is :inactive),
    too_far_count: register.count(each => judge(each, telescope, policy) is :too_far),
    too_weak_count: register.count(each => judge(each, telescope, policy) is :too_weak),
  }
}

fn sources_of(register: [Transmitter], telescope: Receiver, policy: Policy) -> List<Source> {
  claim are_right_sources(result, register, telescope, policy)
  claim result.size == register.count(each => is_kept(each, telescope, policy))

  register.filter_map(transmitter => source_of(transmitter, telescope, policy))
}

fn source_of(transmitter: Transmitter, telescope: Receiver, policy: Policy) -> Source? {
  :kept(emission, meters_away) = judge(transmitter, telescope, policy) else return none
  Source { transmitter, emission, meters_away }
}

fn ranges_of(sources: [Source], tuning: Tuning, policy: Policy) -> List<FlaggedRange> {
  claim are_right_ranges(result, sources, tuning, policy)

  spoiled = flags.flag(tuning, policy.threshold, sources.map(source => source.arrival()))
  flags.widen(spoiled, policy.guard.channels, tuning.band.channel_count)
}

fn reviews_of(register: [Transmitter], telescope: Receiver, policy: Policy) -> List<Review> {
  claim are_right_reviews(result, register, telescope, policy)
  claim result.count(review => not review.is_flagged)
    == register.count(each => is_in_doubt(each, telescope, policy))

  register.filter_map(transmitter => review_of(transmitter, telescope, policy))
}

fn review_of(transmitter: Transmitter, telescope: Receiver, policy: Policy) -> Review? {
  claim (result is not none) == needs_review(transmitter, telescope, policy)
  claim if result is some(review) {
    review.transmitter == transmitter
      and review.has_right_channels(telescope.tuning, policy)
      and review.is_flagged == is_kept(transmitter, telescope, policy)
  }

  is_flagged = match judge(transmitter, telescope, policy) {
    :inactive | :too_far | :too_weak => return none
    :kept(_, _) if transmitter.bandwidth_doubt is none and transmitter.power_doubt is none =>
      return none
    :kept(_, _) => true
    :in_doubt => false
  }

  channels = match transmitter.emission {
    :known(emission) => {
      arrival = Arrival { emission, level: transmitter.level }
      flags.flag(telescope.tuning, policy.threshold, [arrival]).map(range => range.channels)
    }
    :unknown(_) => List<Span>()
  }

  Review { transmitter, channels, is_flagged }
}

pub fn Review.doubts(self) -> List<Doubt> {
  claim result.is_empty() == not has_unknowns(@transmitter)
  claim every doubt: Doubt {
    result.has(doubt)
      == (@transmitter.meters_away == :unknown(doubt)
        or @transmitter.is_active == :unknown(doubt)
        or @transmitter.emission == :unknown(doubt)
        or @transmitter.bandwidth_doubt == doubt
        or @transmitter.power_doubt == doubt)
  }

  var doubts = List<Doubt>()
  if @transmitter.meters_away is :unknown(doubt) { doubts.push(doubt) }
  if @transmitter.is_active is :unknown(doubt) { doubts.push(doubt) }
  if @transmitter.emission is :unknown(doubt) { doubts.push(doubt) }
  if @transmitter.bandwidth_doubt is some(doubt) { doubts.push(doubt) }
  if @transmitter.power_doubt is some(doubt) { doubts.push(doubt) }
  doubts
}

pub fn Survey.flagged_count(self) -> Int {
  @ranges.sum(range => range.channels.high - range.channels.low + 1)
}

pub fn Survey.in_doubt_count(self) -> Int { @reviews.count(review => not review.is_flagged) }

// The rest of this file spells out the claims on `survey`.

// Each transmitter that's kept is a source once, in the register's order.
pub spec fn are_right_sources(
  sources: [Source],
  register: [Transmitter],
  telescope: Receiver,
  policy: Policy,
) -> Bool {
  sources.map(source => source.transmitter)
      == register.filter(transmitter => is_kept(transmitter, telescope, policy))
    and every source in sources {
      register.has(source.transmitter)
        and is_active_and_near(source.transmitter, telescope)
        and source.transmitter.emission == :known(source.emission)
        and source.transmitter.meters_away == :known(source.meters_away)
        and source.arrival().emission == source.emission
        and source.arrival().level == source.transmitter.level
    }
}

// Every flag comes from a source or its guard, and a range's causes point at the right sources.
pub spec fn are_right_ranges(
  ranges: [FlaggedRange],
  sources: [Source],
  tuning: Tuning,
  policy: Policy,
) -> Bool {
  arrivals = sources.map(source => source.arrival())
  flags.is_compact(ranges)
    and (every channel: Int {
      flags.is_flagged(ranges, channel) == flags.is_given_up(tuning, policy, arrivals, channel)
    })
    and (every at, source in sources {
      every route: Route, channel: Int {
        flags.traces(ranges, at, route, channel)
          == tuning.spoils(source.arrival(), policy.threshold, route, channel)
      }
    })
    and every range in ranges {
      range.is_in_bounds(tuning, sources.size)
        and range.is_explained(policy.guard.channels, tuning.band.channel_count)
    }
}

// A transmitter with any unknown is reviewed once, unless it's ruled out, and no other is.
pub spec fn are_right_reviews(
  reviews: [Review],
  register: [Transmitter],
  telescope: Receiver,
  policy: Policy,
) -> Bool {
  reviews.map(review => review.transmitter)
      == register.filter(transmitter => needs_review(transmitter, telescope, policy))
    and every review in reviews {
      review.has_right_channels(telescope.tuning, policy)
        and review.is_flagged == is_kept(review.transmitter, telescope, policy)
    }
}

pub spec fn would_spoil(
  transmitter: Transmitter,
  tuning: Tuning,
  policy: Policy,
  channel: Int,
) -> Bool {
  transmitter.emission is :known(emission) and any route: Route {
    tuning.spoils(Arrival { emission, level: transmitter.level }, policy.threshold, route, channel)
  }
}

// A review lists just the channels that its transmitter would spoil, as compact ranges.
pub spec fn Review.has_right_channels(self, tuning: Tuning, policy: Policy) -> Bool {
  (every i in 1..@channels.size { @channels[i - 1].high + 1 < @channels[i].low })
    and every channel: Int {
      (any span in @channels { span.has(channel) })
        == would_spoil(@transmitter, tuning, policy, channel)
    }
}

// One that's both inactive and too far counts as inactive.
pub spec fn Survey.has_right_counts(
  self,
  register: [Transmitter],
  telescope: Receiver,
  policy: Policy,
) -> Bool {
  @inactive_count == register.count(each => each.is_active is :known(false))
    and @too_far_count == register.count(each => {
      is_inactive_or_far(each, telescope) and each.is_active is not :known(false)
    })
    and @too_weak_count == register.count(each => {
      is_weak(each, policy) and not is_inactive_or_far(each, telescope)
    })
    and @in_doubt_count() == register.count(each => is_in_doubt(each, telescope, policy))
}
