// Episodes in a caller's own JSON, and in what a caller saved with an earlier version.
import bytes { Bytes }
import codec
import excursions { Episode, Event, Excess, Gap, Reading, find_episodes }
import json { Json }
import ./helpers { freezer, minute, reading, series }

data Report is Json { episodes: List<Episode> }

test "an episode's unobserved time is written exactly, in seconds, and it reads back equal" {
  readings = [reading(0, -16), reading(15, -16), Reading { at: minute(100) + 1us, value: -22 }]
  report = Report { episodes: find_episodes(freezer, readings) }
  text = json.encode(report)
  expect report.episodes.size == 1 and text.contains(`"unobserved":5100.000001}`)
  expect json.decode<Report>(text) == report
}

test "an open episode is written with its latest time and no end, and a bad length is refused" {
  report = Report { episodes: find_episodes(freezer, series([(0, -16), (15, -16), (25, -19)])) }
  text = json.encode(report)
  expect not text.contains(`"end"`)
  expect text.contains(`"unobserved":0,"latest_at":"1970-01-01T00:25:00.000Z"`)

  read_back = json.decode<Report>(text)
  expect read_back == report
  expect read_back.episodes.map(episode => episode.runs_to()) == [minute(25)]
  expect json.try_decode<Report>(text.replace(`"unobserved":0`, `"unobserved":"x"`)) is none
}

// This stops compiling if a result gets a part that JSON has no form for.
data Results is Json { episodes: List<Episode>, events: List<Event>, gaps: List<Gap> }

test "whatever the package returns reads back equal from a caller's record" (results: Results) {
  expect json.decode_strict<Results>(json.encode(results)) == results
}

test "an episode that was written with no unobserved time still opens" {
  text = `{"episodes":[{"start":"1970-01-01T00:00:00.000Z","end":"1970-01-01T00:05:00.000Z",`
    + `"peak":{"at":"1970-01-01T00:00:00.000Z","value":-16.000000},"worst":"warning",`
    + `"excess":{"units":"600000000000000"}}]}`
  excess = Excess { units: 600_000_000_000_000 }
  expect json.decode<Report>(text).episodes == [
    Episode { start: minute(0), end: minute(5), peak: reading(0, -16), worst: :warning, excess },
  ]
}

data Archive is Bytes { the_episodes: List<Episode> }

test "an episode that was saved with no end and no latest time opens, and runs to its peak" {
  text = `{"episodes":[{"start":"1970-01-01T00:10:00.000Z",`
    + `"peak":{"at":"1970-01-01T00:15:00.000Z","value":-15.000000},"worst":"warning",`
    + `"excess":{"units":"1500000000000000"}}]}`
  expect json.decode<Report>(text).episodes.map(episode => episode.runs_to()) == [minute(15)]

  // This has an episode from 0 to 5, and then that one.
  hex = "81b3e3a206241f0d2cf4611aad23e25ee41b00a3e11182ad429491003aff23f400c0ce6b0081846d1e0080dd62"
    + "b22102e082ad4294911b00e9a4353abfe1e41b0046c323c0ce6b0081846d1e00c029f73d5405"
  saved = codec.from_hex(hex) else panic("that's hex")
  archive = bytes.try_decode<Archive>(saved) else panic("it didn't open")
  expect archive.the_episodes.map(episode => episode.runs_to()) == [minute(5), minute(15)]
}

// Neither of these would compile if `unobserved` were a `time.Seconds`.
fn by_start(episodes: [Episode]) -> Map<Moment, Duration> {
  unobserved = Map.of(episodes, episode => (episode.start, episode.unobserved))
  unobserved
}

fn halve(edit length: Duration) { length /= 2 }

test "the unobserved time is a plain Duration to a caller" {
  var episodes = find_episodes(freezer, [reading(0, -16), reading(15, -16), reading(95, -16)])
  halve(edit episodes[0].unobserved)
  expect by_start(episodes).get(minute(0)) == 40m
}
