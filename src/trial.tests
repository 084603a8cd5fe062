// Helpers for tests that check a small suite and look at its verdicts.
import ./config
import ./report
import ./suites { Source, Suite }
import ./verdicts { Verdict }

const max_work = 500_000

fn suite_of(files: [(Str, Str)], settings: Str) -> Suite {
  sources = files.map(((path, text)) => Source { path, text })
  Suite.new(sources, config.parse(settings) catch _ { panic("the test's settings are valid") })
}

pub data Judged { name: Text, verdict: Text }

pub fn judged(files: [(Str, Str)], settings: Str = "") -> List<Judged> {
  suite = suite_of(files, settings)
  verdicts.check(suite, max_work).map(entry => Judged {
    name: suite.function(entry.test).full_name(),
    verdict: summary(entry.verdict),
  })
}

// Returns the verdict on a suite that has just one test, of this name.
pub fn only_verdict(name: Str, files: [(Str, Str)], settings: Str = "") -> Text {
  listed = judged(files, settings)
  expect listed.map(one => one.name) == [name]
  listed[0].verdict
}

// Returns the verdicts on the tests of this name, whatever other tests there are.
pub fn verdict_by_name(name: Str, files: [(Str, Str)], settings: Str = "") -> Text {
  judged(files, settings).filter(one => one.name == name).map(one => one.verdict).join(" and ")
}

// Returns the verdicts on all of a file's tests, whatever their names.
pub fn joined_verdicts(source: Str) -> Text {
  judged([("test_a.py", source)]).map(one => one.verdict).join(" and ")
}

// Returns a line for each test, with its name and its verdict.
pub fn verdicts_in(files: [(Str, Str)], settings: Str = "") -> List<Text> {
  judged(files, settings).map(one => "{one.name}: {one.verdict}")
}

pub fn verdicts_of(source: Str, settings: Str = "") -> List<Text> {
  verdicts_in([("test_a.py", source)], settings)
}

fn file_with(body: Str, top: Str) -> Text {
  "{top}\ndef test_it():\n{body.lines().map(line => "  {line}\n").join("")}"
}

// Returns the verdict on a test with this body, in a file that begins with `top`.
pub fn verdict_of(body: Str, top: Str = "", settings: Str = "") -> Text {
  verdict_by_name("test_it", [("test_a.py", file_with(body, top))], settings)
}

fn class_with(body: Str, members: Str, top: Str, bases: Str) -> Text {
  "{top}\nclass TestIt({bases}):\n{indented("{members}\ndef test_it(self):\n{indented(body)}")}"
}

// Returns the verdict on a method with this body, in a class that also has `members`.
pub fn method_verdict(body: Str, members: Str = "", top: Str = "", bases: Str = "") -> Text {
  verdict_by_name("TestIt.test_it", [("test_a.py", class_with(body, members, top, bases))])
}

// Returns the lines that the report has below a function with this body.
pub fn remarks_on(body: Str, top: Str = "") -> List<Text> {
  suite = suite_of([("test_a.py", file_with(body, top))], "")
  listed = report.listing(suite, verdicts.check(suite, max_work)[0])
  (listed.path + listed.notes).map(remark => remark.text)
}

// Returns all that's printed for a suite.
pub fn suite_report(files: [(Str, Str)], settings: Str = "") -> Text {
  suite = suite_of(files, settings)
  report.as_text(verdicts.check(suite, max_work).map(entry => report.listing(suite, entry)))
}

// The same for a suite of one file, which is tests/test_shop.py.
pub fn single_file_report(source: Str) -> Text { suite_report([("tests/test_shop.py", source)]) }

// Returns all that's printed for the tests in one of a suite's files.
pub fn partial_report(files: [(Str, Str)], about: Str) -> Text {
  suite = suite_of(files, "")
  listings = verdicts.check(suite, max_work).map(entry => report.listing(suite, entry))
  report.as_text(listings.filter(listed => listed.file == about))
}

fn summary(verdict: Verdict) -> Text {
  match verdict {
    :effective(_) => "effective"
    :suspect(weakness, _) => weakness.name
    :never_run(:overwritten(span)) => "overwritten on line {span.line}"
    :never_run(:class_overwritten(span)) => "class overwritten on line {span.line}"
    :never_run(:skipped(_)) => "always_skipped"
    :never_run(:turned_off(_)) => "turned_off"
    :never_run(:nested(_)) => "nested"
    :never_run(absence) => "{absence}"
    :not_understood(problem) => "? {problem.message}"
  }
}

pub fn is_suspect(verdict: Str) -> Bool {
  verdict is "swallowed" | "echo" | "self_comparison" | "always_true" | "skipped" | "bypassed"
    | "no_assertion"
}

pub fn indented(code: Str) -> Text { code.lines().map(line => "  {line}").join("\n") }

// The ways to insist that a condition is true.
pub type Check = statement | call | negated | named | in_helper | by_branch

pub fn Check.of(self, condition: Str) -> Text {
  match self {
    :statement => "assert {condition}"
    :call => "assert_true({condition})"
    :negated => "assert_false(not ({condition}))"
    :named => "answer = {condition}\nassert answer"
    :in_helper => "def insist(answer):\n  assert answer\ninsist({condition})"
    :by_branch => "if not ({condition}):\n  fail()"
  }
}

// The places in a test where some code may stand.
pub type Setting = plain | helper | repeated | rethrown | swallowed

pub fn Setting.around(self, code: Str) -> Text {
  match self {
    :plain => code
    :helper => "def run():\n{indented(code)}\nrun()"
    :repeated => "for case in [1, 2]:\n{indented(code)}"
    :rethrown => "try:\n{indented(code)}\nexcept AssertionError:\n  raise"
    :swallowed => "try:\n{indented(code)}\nexcept AssertionError:\n  pass"
  }
}
