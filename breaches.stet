// The timing of a breach of one level: when it has lasted long enough, and when it's over.

part of excursions

// A breach, together with any that have been joined to it across brief recoveries.
type Breach {
  start: Moment,
  // The total length of those recoveries.
  paused: Duration = 0s,
  // When the recovery that's under way began. Wandering doesn't interrupt it.
  recovered_at: Moment? = none,
  is_confirmed: Bool = false,
}

// Returns when the breach ended, if a reading in this zone shows that it has.
fn Breach.ending(self, zone: Zone, now: Moment, min_recovery: Duration) -> Moment? {
  recovered_at = match zone {
    :wandering => return none
    :recovered => @recovered_at else now
    :breaching => try @recovered_at
  }

  if now - recovered_at >= min_recovery { recovered_at } else { none }
}

// Takes in a reading that doesn't end the breach.
fn Breach.advance(edit self, zone: Zone, now: Moment, min_duration: Duration) {
  match zone {
    :wandering => {}
    :recovered => @recovered_at = @recovered_at else now
    :breaching => {
      if @recovered_at.take() is some(recovered_at) { @paused += now - recovered_at }
      if now - @start - @paused >= min_duration { @is_confirmed = true }
    }
  }
}
