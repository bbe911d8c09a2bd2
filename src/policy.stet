// What one run chooses to flag, whatever the receiver is.
import ./guard { Guard }
import ./level { Decibels }

pub data Policy {
  threshold: Decibels? = none,  // the weakest level that spoils a channel
  guard: Guard = Guard {},      // widens the flagged ranges, but spoils nothing
}
