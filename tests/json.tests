// Episodes in a caller's own JSON.
import excursions { Episode, Reading, find_episodes }
import json { Json }
import ./helpers { freezer, minute, reading }

data Report is Json { episodes: List<Episode> }

test "an episode's unobserved time is written exactly, in seconds, and it reads back equal" {
  readings = [reading(0, -16), reading(15, -16), Reading { at: minute(100) + 1us, value: -22 }]
  report = Report { episodes: find_episodes(freezer, readings) }
  text = json.encode(report)
  expect report.episodes.size == 1 and text.contains(`"unobserved":5100.000001}`)
  expect json.decode<Report>(text) == report
}
