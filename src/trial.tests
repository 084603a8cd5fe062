// Helpers for tests that check a small suite and look at its verdicts.
import ./config
import ./suites { Source, Suite }
import ./verdicts { Verdict }

const max_work = 200_000

// Returns each test's name and verdict.
pub fn verdicts_in(files: [(Str, Str)], settings: Str = "") -> List<Text> {
  sources = files.map(((path, text)) => Source { path, text })
  suite =
    Suite.new(sources, config.parse(settings) catch _ { panic("the test's settings are valid") })
  verdicts.check(suite, max_work)
    .map(entry => "{suite.function(entry.test).name}: {summary(entry.verdict)}")
}

pub fn verdicts_of(source: Str, settings: Str = "") -> List<Text> {
  verdicts_in([("test_a.py", source)], settings)
}

// Returns the verdict on a test with this body, in a file that begins with `top`.
pub fn verdict_of(body: Str, top: Str = "", settings: Str = "") -> Text {
  source = "{top}\ndef test_it():\n{body.lines().map(line => "  {line}\n").join("")}"
  verdicts_of(source, settings).filter_map(line => line.strip_prefix("test_it: ")).join(" and ")
}

fn summary(verdict: Verdict) -> Text {
  match verdict {
    :effective => "effective"
    :suspect(weakness, _) => weakness.name
    :never_run(:overwritten(span)) => "overwritten on line {span.line}"
    :never_run(:skipped(_)) => "always_skipped"
    :never_run(:nested(_)) => "nested"
    :never_run(absence) => "{absence}"
    :not_understood(problem) => "? {problem.message}"
  }
}
