import cli
import io
import system
import ./config { Config }
import ./files
import ./report { Listing }
import ./suites { Suite }
import ./verdicts

// Lists each test in a suite as effective, suspect, never run or not understood. Exits with 0 if
// all are effective, with 1 if any isn't, and with 2 if the suite couldn't be checked.
data Options {
  paths: List<cli.File>,  // the suite's folders or files
  settings: cli.File?,  // a file that names the assertions and says how tests are discovered
  json: Bool,  // print a line of JSON for each test
  show_settings: Bool,  // print every setting, in the form of that file, and stop
  max_steps: Steps = 5_000_000,  // the most steps to follow for one test
} where show_settings or not paths.is_empty(), "name the suite's folder or files"

Options is cli.Cli { paths as "PATH" }

type Steps = Int where it >= 1

// Something that stops the check, with the message for the user.
type Refusal { message: Text }

fn read_settings(file: cli.File?) -> Config {
  named = file else return Config.standard()
  text = io.read_text(named.path())
  config.parse(text) catch bad {
    fail Refusal { message: "{named.text()}:{bad.line}: {bad.message}" }
  }
}

fn exit_code(listings: [Listing]) -> u8 {
  claim (result == 0)
    == not any listed in listings { listed.verdict is :suspect | :never_run | :not_understood }

  if listings.all(listed => listed.verdict == :effective) { 0 } else { 1 }
}

fn run(options: Options) -> u8 {
  settings = read_settings(options.settings)
  if options.show_settings {
    io.with_stdout(add => add(settings.shown()))
    return 0
  }

  suite = Suite.new(files.read_sources(options.paths, settings), settings)
  listings = verdicts.check(suite, options.max_steps).map(entry => report.listing(suite, entry))

  // A checker that passed on an empty suite would be one more test that cannot fail.
  if listings.is_empty() {
    fail Refusal {
      message: "no tests were found in {suite.scripts.size.with_noun("file", "files")}",
    }
  }

  output = if options.json { report.as_json(listings) } else { report.as_text(listings) }
  io.with_stdout(add => add(output))
  exit_code(listings)
}

fn main() -> u8 {
  options = cli.read<Options>("cannotfail") catch error { return cli.report(error) }
  run(options) catch failure {
    match failure {
      Refusal(refusal) => io.report(2, "cannotfail: {system.unquoted_line(refusal.message)}")
      io.Error(error) => io.report(2, "cannotfail: {error}")
    }
  }
}
