// What follows from the claims on `survey`, and how two surveys compare. README.md relies on each
// proof here that's pub.
part of survey

proof fn each_has_one_fate(register: [Transmitter], telescope: Receiver, policy: Policy) {
  claim register.size
    == register.count(each => is_kept(each, telescope, policy))
      + register.count(each => judge(each, telescope, policy) is :inactive)
      + register.count(each => judge(each, telescope, policy) is :too_far)
      + register.count(each => judge(each, telescope, policy) is :too_weak)
      + register.count(each => is_in_doubt(each, telescope, policy))
}

// The five counts in a report add up to the rows in the table of frequencies.
pub proof fn every_row_is_counted(
  frequencies: Str,
  licenses: Licenses,
  sites: Sites,
  telescope: Receiver,
  policy: Policy,
  is_multiline: Bool,
) {
  claim if transmitters.join(
    frequencies, licenses, sites, telescope.location, policy.threshold, is_multiline,
  ) returns register {
    if survey(register, telescope, policy) returns found {
      Table(frequencies, transmitters.columns_for(policy.threshold)).records().size
        == found.sources.size
          + found.inactive_count
          + found.too_far_count
          + found.too_weak_count
          + found.in_doubt_count()
    }
  }
}

// Raising the threshold never flags a new channel, and nor does setting one.
pub proof fn raising_flags_nothing_new(
  register: [Transmitter],
  telescope: Receiver,
  policy: Policy,
  raised: Decibels,
  channel: Int,
) {
  require if policy.threshold is some(threshold) { threshold <= raised }
  claim if survey(register, telescope, policy) returns before {
    if survey(register, telescope, Policy { ..policy, threshold: raised }) returns after {
      if flags.is_flagged(after.ranges, channel) { flags.is_flagged(before.ranges, channel) }
    }
  }

  tuning = telescope.tuning
  prove every arrival: Arrival, route: Route, spoiled: Int {
    if tuning.spoils(arrival, raised, route, spoiled) {
      tuning.spoils(arrival, policy.threshold, route, spoiled)
    }
  }

  before = survey(register, telescope, policy)
  after = survey(register, telescope, Policy { ..policy, threshold: raised })
  arrivals_before = before.sources.map(source => source.arrival())
  arrivals_after = after.sources.map(source => source.arrival())
  prove every source in after.sources { before.sources.has(source) }
  prove every arrival in arrivals_after { arrivals_before.has(arrival) }
  prove every spoiled: Int {
    if flags.is_spoiled(tuning, raised, arrivals_after, spoiled) {
      flags.is_spoiled(tuning, policy.threshold, arrivals_before, spoiled)
    }
  }
}

// A signal is flagged wherever it lands, whatever the losses are, unless there's both a threshold
// and a level to compare with it. Even then, one that's strong enough loses nothing by folding.
pub proof fn only_weak_signals_are_dropped(
  register: [Transmitter],
  telescope: Receiver,
  policy: Policy,
  transmitter: Transmitter,
  route: Route,
  channel: Int,
) {
  require register.has(transmitter), is_active_and_near(transmitter, telescope)
  require transmitter.emission is :known(emission)
    and telescope.tuning.overlaps(emission, route, channel)
  claim if survey(register, telescope, policy) returns found {
    flags.is_flagged(found.ranges, channel)
      or (policy.threshold is some(threshold)
        and transmitter.level is some(level)
        and (level < threshold
          or (route.harmonic > 1 and any loss in telescope.tuning.harmonic_losses {
            level.units - loss.units < threshold.units
          })))
  }
}

// A guard adds just the channels that are near those flagged without it, and changes no count of
// transmitters.
pub proof fn a_guard_only_adds_neighbors(
  register: [Transmitter],
  telescope: Receiver,
  policy: Policy,
  guard: Guard,
  channel: Int,
) {
  require policy.guard.channels == 0
  claim if survey(register, telescope, policy) returns before {
    if survey(register, telescope, Policy { ..policy, guard }) returns after {
      flags.is_flagged(after.ranges, channel)
        == (0 <= channel < telescope.tuning.band.channel_count and any flagged: Int {
          flags.is_flagged(before.ranges, flagged) and (flagged - channel).abs() <= guard.channels
        })
    }
  }

  claim if survey(register, telescope, policy) returns before {
    if survey(register, telescope, Policy { ..policy, guard }) returns after {
      (if flags.is_flagged(before.ranges, channel) { flags.is_flagged(after.ranges, channel) })
        and after.sources.size == before.sources.size
        and after.inactive_count == before.inactive_count
        and after.too_far_count == before.too_far_count
        and after.too_weak_count == before.too_weak_count
        and after.in_doubt_count() == before.in_doubt_count()
    }
  }
}
