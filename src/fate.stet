// Decides what becomes of one transmitter: it's kept, left out or in doubt.
import ./policy { Policy }
import ./prediction { Emission, fundamental }
import ./receiver { Receiver }
import ./transmitters { Transmitter }

pub type Fate =
  | inactive
  | too_far
  | too_weak
  | in_doubt
  | kept(emission: Emission, meters_away: Int)

pub fn judge(transmitter: Transmitter, telescope: Receiver, policy: Policy) -> Fate {
  match (transmitter.is_active, transmitter.meters_away, transmitter.emission) {
    (:known(false), _, _) => :inactive
    (_, :known(meters), _) if meters > telescope.radius_meters => :too_far
    _ if telescope.tuning.is_too_weak(transmitter.level, fundamental, policy.threshold) => :too_weak
    (:known(true), :known(meters), :known(emission)) => :kept(emission, meters)
    else => :in_doubt
  }
}

// The rest are the words that claims use for a fate. They share no code with `judge`.

pub spec fn is_inactive_or_far(transmitter: Transmitter, telescope: Receiver) -> Bool {
  transmitter.is_active is :known(false)
    or (transmitter.meters_away is :known(meters) and meters > telescope.radius_meters)
}

pub spec fn is_weak(transmitter: Transmitter, policy: Policy) -> Bool {
  transmitter.level is some(level) and policy.threshold is some(threshold) and level < threshold
}

pub spec fn is_ruled_out(transmitter: Transmitter, telescope: Receiver, policy: Policy) -> Bool {
  is_inactive_or_far(transmitter, telescope) or is_weak(transmitter, policy)
}

pub spec fn is_active_and_near(transmitter: Transmitter, telescope: Receiver) -> Bool {
  transmitter.is_active is :known(true)
    and transmitter.meters_away is :known(meters)
    and meters <= telescope.radius_meters
}

pub spec fn has_unknowns(transmitter: Transmitter) -> Bool {
  transmitter.meters_away is :unknown(_)
    or transmitter.is_active is :unknown(_)
    or transmitter.emission is :unknown(_)
    or transmitter.bandwidth_doubt is not none
    or transmitter.power_doubt is not none
}

pub spec fn is_kept(transmitter: Transmitter, telescope: Receiver, policy: Policy) -> Bool {
  is_active_and_near(transmitter, telescope)
    and transmitter.emission is :known(_)
    and not is_weak(transmitter, policy)
}

pub spec fn needs_review(transmitter: Transmitter, telescope: Receiver, policy: Policy) -> Bool {
  has_unknowns(transmitter) and not is_ruled_out(transmitter, telescope, policy)
}

pub spec fn is_in_doubt(transmitter: Transmitter, telescope: Receiver, policy: Policy) -> Bool {
  needs_review(transmitter, telescope, policy) and not is_kept(transmitter, telescope, policy)
}
