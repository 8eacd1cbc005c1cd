// An episode in the making: its breaches of both levels, its peak and its excess.

part of excursions

// What's known of an episode, from its first breaching reading on. It's dropped without an event if
// it ends, or meets a gap, before it's confirmed.
type Candidate {
  warning: Breach,
  critical: Breach? = none,
  peak: Reading,
  worst: Severity = :warning,
  excess: Excess = Excess {},
  // The total length of its gaps, and of those before its end. They differ by the gaps in a
  // recovery, which only count if it turns out to be brief.
  gap_time: Duration = 0s,
  unobserved: Duration = 0s,
}

// Takes in the time since the latest reading, which held its value unless that time was a gap. A
// gap may drop the candidate.
fn pass_time(edit candidate: Candidate?, limit: Limit, latest: Reading, now: Moment, gap: Gap?) {
  proved require latest.at <= now
  proved require if candidate is some(current) { current.is_consistent(latest.at) }

  if gap is some(found) {
    candidate = candidate?.across(found)
  } else if edit candidate is some(current) {
    current.hold(limit, latest, now)
  }
}

// Drops the candidate if the reading shows that its recovery has lasted, and returns the episode
// that this closes, if it had opened one.
fn close_if_over(edit candidate: Candidate?, limit: Limit, reading: Reading) -> Episode? {
  zone = limit.warning.zone(limit.side, reading.value)
  end = try candidate?.warning.ending(zone, reading.at, limit.min_recovery)
  candidate.take()?.episode(end, latest_at: none)
}

// Returns the candidate that a reading begins, or none unless it's breaching.
fn Candidate.begun_by(limit: Limit, reading: Reading) -> Candidate? {
  if limit.warning.zone(limit.side, reading.value) != :breaching { return none }
  Candidate { warning: Breach { start: reading.at }, peak: reading }
}

// Takes in a reading that doesn't end the candidate.
fn Candidate.advance(edit self, limit: Limit, reading: Reading) {
  if limit.side.is_beyond(reading.value, @peak.value) { @peak = reading }
  zone = limit.warning.zone(limit.side, reading.value)
  @warning.advance(zone, reading.at, limit.warning.min_duration)
  if zone == :breaching { @unobserved = @gap_time }
  @follow_critical(limit, reading)
}

fn Candidate.follow_critical(edit self, limit: Limit, reading: Reading) {
  level = limit.critical else return
  zone = level.zone(limit.side, reading.value)
  if @critical is some(breach) and breach.ending(zone, reading.at, limit.min_recovery) is not none {
    // An alarm mustn't ease on a reading that's critical itself.
    if not (breach.is_confirmed and zone == :breaching) { @critical = none }
  }

  if @critical is none and zone == :breaching { @critical = Breach { start: reading.at } }
  edit breach = @critical else return
  breach.advance(zone, reading.at, level.min_duration)
  if breach.is_confirmed { @worst = :critical }
}

// Adds the excess of a reading that held its value until a later time.
fn Candidate.hold(edit self, limit: Limit, held: Reading, until: Moment) {
  proved require @is_consistent(held.at) and held.at <= until  // So the sum can't overflow.

  @excess.units += limit.excess_units(held, until)
}

// Returns what's left of the candidate after a gap, which is only what had been confirmed. Once an
// episode is open its warning has nothing more to confirm, so that count needn't start again.
fn Candidate.across(take self, gap: Gap) -> Candidate? {
  severity = try @severity()
  if severity != :critical { @critical = none }
  @gap_time += gap.after.at - gap.before.at
  if @warning.recovered_at is none { @unobserved = @gap_time }
  self
}

// A confirmed critical breach opens the episode without waiting for the warning to be confirmed.
fn Candidate.severity(self) -> Severity? {
  if @critical?.is_confirmed == true { return :critical }
  if @warning.is_confirmed or @worst == :critical { :warning } else { none }
}

// Returns the episode as it stands. It has an end during a recovery that may yet be brief.
fn Candidate.open_episode(self, latest_at: Moment) -> Episode? {
  end = @warning.recovered_at
  @episode(end, latest_at: if end is none { latest_at } else { none })
}

// Returns none if the candidate hasn't been confirmed.
fn Candidate.episode(self, end: Moment?, latest_at: Moment?) -> Episode? {
  if @severity() is none { return none }
  Episode {
    start: @warning.start,
    end,
    peak: @peak,
    worst: @worst,
    excess: @excess,
    unobserved: @unobserved,
    latest_at,
  }
}
