// How an episode is written as JSON.

part of excursions

// JSON has no form for a Duration. An Episode's own field can't be a `time.Seconds`, since a
// caller's Map, Set or List of those isn't one of Durations.
data EpisodeJson is Json {
  start: Moment,
  end: Moment?,
  peak: Reading,
  worst: Severity,
  excess: Excess,
  unobserved: time.Seconds = 0s,
  latest_at: Moment? = none,
}

pub Episode is Json {
  fn put_to(self, edit out: json.Out, depth: format.Levels) {
    Episode { start, end, peak, worst, excess, unobserved, latest_at } = self
    EpisodeJson { start, end, peak, worst, excess, unobserved, latest_at }.put_to(edit out, depth)
  }

  fn get_from<I: format.Reader of json.In>(edit input: I, depth: format.Levels) -> Episode? {
    EpisodeJson { start, end, peak, worst, excess, unobserved, latest_at } =
      try EpisodeJson.get_from(edit input, depth)
    Episode { start, end, peak, worst, excess, unobserved, latest_at }
  }
}
