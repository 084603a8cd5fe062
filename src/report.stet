// Puts verdicts into words.
import json { Json }
import printf
import ./lexer { Span }
import ./scripts { Function }
import ./steps { Event, Step }
import ./suites { Suite }
import ./survey { Note }
import ./values { Basis }
import ./verdicts { Absence, Entry, Verdict }

pub table Kind   | label: Str {
  effective      | "effective"
  suspect        | "suspect"
  never_run      | "never run"
  not_understood | "not understood"
}

pub data Remark { file: Text, line: Int, text: Text }

pub data Listing {
  name: Text,
  file: Text,
  line: Int,
  verdict: Kind,
  reason: Text? = none,
  path: List<Remark> = [],  // How a suspect passes.
  notes: List<Remark> = [],
}

pub Listing is Json

table kind_of(verdict: Verdict) -> Kind {
  :effective(_)      => :effective
  :suspect(_, _)     => :suspect
  :never_run(_)      => :never_run
  :not_understood(_) => :not_understood
}

pub fn listing(suite: Suite, entry: Entry) -> Listing {
  // A test is listed under its own name and place, and with its own verdict.
  claim result.file == suite.scripts[entry.test.file].path
  claim result.name == listed_name(suite.scripts[entry.test.file].functions[entry.test.index])
  claim result.line == suite.scripts[entry.test.file].functions[entry.test.index].span.line
  claim (result.verdict == :effective) == (entry.verdict is :effective(_))
  claim (result.verdict == :suspect) == (entry.verdict is :suspect(_, _))
  claim (result.verdict == :never_run) == (entry.verdict is :never_run(_))

  function = suite.function(entry.test)
  var listed = Listing {
    name: function.full_name(),
    file: suite.scripts[entry.test.file].path,
    line: function.span.line,
    verdict: kind_of(entry.verdict),
  }

  match entry.verdict {
    :effective(notes) => listed.notes = notes.map(note => note_remark(suite, note))
    :suspect(weakness, path) => {
      listed.reason = weakness.message
      listed.path = path_remarks(suite, path, shows_calls: weakness == :no_assertion)
    }
    :never_run(absence) => listed.reason = absence_text(suite, absence)
    :not_understood(problem) => listed.notes = [remark(suite, problem.span, problem.message)]
  }

  listed
}

spec fn listed_name(function: Function) -> Text {
  match function.home {
    :in_class(class, _) => class + "." + function.name
    :top_level | :in_function(_) => function.name
  }
}

fn absence_text(suite: Suite, absence: Absence) -> Text {
  match absence {
    :not_a_test_file => "its file's name doesn't match test_files"
    :not_a_test_name => "its name doesn't match test_names, and nothing calls it"
    :nested(outer) => "it's defined inside {outer}, where the runner doesn't look"
    :overwritten(span) => "its name is overwritten on line {span.line}"
    :class_overwritten(span) => "its class is overwritten on line {span.line}"
    :has_init => "its class has an `__init__`"
    :no_collected_class => "no collected class has it"
    :skipped(span) => "it's always skipped, on line {span.line} of {suite.scripts[span.file].path}"
    :turned_off(span) => "it's turned off, on line {span.line} of {suite.scripts[span.file].path}"
    :never_defined => "its definition isn't reached when the file is loaded"
  }
}

fn remark(suite: Suite, span: Span, text: Str) -> Remark {
  Remark { file: suite.scripts[span.file].path, line: span.line, text }
}

fn note_remark(suite: Suite, note: Note) -> Remark {
  code = note.span.excerpt(suite.scripts[note.span.file].source)
  text = match note.remark {
    :swallowed => "`{code}` can fail without failing the test"
    :idle(basis) => "`{code}` always holds, {basis_text(basis)}"
    :skippable => "`{code}` can be skipped"
    :unreachable => "`{code}` is never reached"
    :always_fails => "as far as the checker can tell, this test always fails"
    :unfinished(why) => "its other assertions weren't examined: {why}"
  }

  remark(suite, note.span, text)
}

// A longer path shows each step once, with the number of times that it's taken.
const max_plain_path = 40

fn path_remarks(suite: Suite, path: [Step], shows_calls: Bool) -> List<Remark> {
  shown = path.filter(step => shows_calls or step.event != :called_outside)
  if shown.size <= max_plain_path { return shown.map(step => step_remark(suite, step, "")) }

  var counts = Map<Step, Int>()
  for step in shown { counts.increment(step) }
  counts.map(
    (step, count) => step_remark(suite, step, if count == 1 { "" } else { " ({count} times)" })
  )
}

fn step_remark(suite: Suite, step: Step, suffix: Str) -> Remark {
  code = step.span.excerpt(suite.scripts[step.span.file].source)
  remark(suite, step.span, "`{code}` {event_text(step.event)}{suffix}")
}

fn event_text(event: Event) -> Text {
  match event {
    :inherited => "inherits the test"
    :chose(way) => "is {way}"
    :found(way, basis) => "is {way}, {basis_text(basis)}"
    :guessed => "can't be worked out"
    :copied => "gives the same value another name"
    :discarded => "is compared, and the result is thrown away"
    :called_outside => "calls code outside the suite, and isn't named as an assertion"
    :gave_away(name) => "gives {name} to outside code, which may never call it"
    :preset => "is preset on a stand-in"
    :entered => "calls a helper"
    :returned => "leaves the function"
    :jumped => "skips the rest of the loop's body"
    :ran_out(0) => "is empty, so the loop's body never runs"
    :ran_out(rounds) => "has {rounds.with_noun("item", "items")}"
    :held => "holds"
    :held_anyway(basis) | :held_again(basis) => "holds, {basis_text(basis)}"
    :broke => "fails"
    :skipped => "skips the test"
    :raised | :raised_outside => "raises an error"
    :caught => "catches that"
    :expected => "gets the error that it expects"
    :dropped => "loses the error, since its `finally` jumps out"
  }
}

table basis_text(basis: Basis) -> Str {
  :plain   => "whatever the code under test does"
  :settled => "since an earlier condition settled that"
  :itself  => "since it compares a value with itself"
  :preset  => "since it only repeats what a stand-in was told"
}

pub fn as_text(listings: [Listing]) -> Text {
  var lines = List<Text>()
  for listed in listings {
    reason = if listed.reason is some(text) { ": {text}" } else { "" }
    lines.push(
      "{listed.verdict.label.pad_end(15)} {listed.file}:{listed.line} {listed.name}{reason}"
    )
    for remark in listed.path + listed.notes {
      place = if remark.file == listed.file {
        "line {remark.line}"
      } else {
        "{remark.file}:{remark.line}"
      }

      lines.push("    {place}: {remark.text}")
    }

    if listed.verdict == :suspect { lines.push("    the test ends without failing") }
  }

  totals = Kind.all.map(kind => "{listings.count(listed => listed.verdict == kind)} {kind.label}")
  lines.push("")
  lines.push("{listings.size.with_noun("test", "tests")}: {totals.join(", ")}")

  // Names and code come from other people's files.
  lines.map(line => "{printf.replace_control_chars(line)}\n").join("")
}

pub fn as_json(listings: [Listing]) -> Text {
  listings.map(listed => "{json.encode(listed)}\n").join("")
}
