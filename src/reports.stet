// Writes the replies that have many lines.
import ./clashes
import ./samples { Sample }
import ./sequencer { Settings }
import ./submissions { Submission, max_samples }
import ./tags

// A pool can have millions of clashes. This is enough to list all those of any one sample.
const max_listed_clashes = max_samples

pub fn clash_report(submission: Submission, only: Size?) -> Text {
  pool = submission.pool
  findings = clashes.find(pool, submission.settings, only, max_listed_clashes)
  var report = ""
  for (first, second) in findings.listed {
    report.add(clash_line(pool[first], pool[second], submission.settings))
  }

  report + "OK clashes={findings.total} listed={findings.listed.size}\n"
}

fn clash_line(first: Sample, second: Sample, settings: Settings) -> Text {
  cause = clashes.cause(first.tag, second.tag, settings)
  distance = tags.distance(first.tag, second.tag, settings.tag_length)
  example = tags.spell(tags.ambiguous_read(first.tag, second.tag, settings))
  "CLASH {first.name} {second.name} cause={cause.name} distance={distance} read={example}\n"
}
