// Says what may skip a test, going by names alone. setups.stet says which hooks and fixtures run
// before one, and always_skips.stet follows them to see whether a skip is certain.
import ./config { Config }
import ./leads { Finder, Leads, Sightings }
import ./scripts { Function }

// How a name may lead to a skip. The two differ on the `db` in `self.db = db`, where `db` is a
// fixture that may skip. It counts `:by_any_name`, but not `:by_calls`, since no code can call it.
pub type Route = by_any_name | by_calls

pub type Skips {
  by_any_name: Leads = Leads(),
  by_calls: Leads = Leads(),
  // Those outside classes that may skip, or that ask for one that may.
  fixtures: Sightings = Sightings(),
  near: Set<Int> = Set(),  // The files that have a skip, or import a file that has.
}

pub fn Skips.find(finder: Finder, settings: Config) -> Skips {
  other_names = finder.scripts.map(script => script.other_names().map(((_, other)) => other))
  names = finder.mentions.union(Set.of(other_names.flat_map(others => others))).filter(name => {
    name is "Skipped" | "outcomes.Skipped"
      or settings.matches(:skip_calls, name)
      or settings.matches(:may_skip_calls, name)
  })

  if names.is_empty() { return Skips {} }
  var near = Set<Int>()
  for file, script in finder.scripts {
    if script.mentions.has_any(names) or other_names[file].any(name => names.has(name)) {
      _ = finder.importers.spread(file, edit near)
    }
  }

  by_any_name = finder.leads_to(names, names_and_requests, script => script.other_names())
  by_calls = finder.leads_to(names, names_if_callable, script => script.other_names())
  fixtures =
    finder.fixtures_where(fixture => leads_to_skip(fixture, fixture.span.file, by_any_name))
  Skips { by_any_name, by_calls, fixtures, near }
}

// `skip` is a common word, so it doesn't count as the name of a variable or of an argument.
fn names_and_requests(function: Function) -> List<Text> {
  function.outer_names().keys() + (function.fixture?.requests else [])
}

fn names_if_callable(function: Function) -> List<Text> {
  if function.fixture?.is_declared == true { [] } else { function.outer_names().keys() }
}

fn leads_to_skip(fixture: Function, file: Int, by_any_name: Leads) -> Bool {
  names_and_requests(fixture).any(name => by_any_name.has(file, name))
}

pub fn Skips.is_empty(self) -> Bool { @near.is_empty() }

pub fn Skips.are_near(self, file: Int) -> Bool { @near.has(file) }

// Returns whether a name, as a file sees it, is that of a skip or seems to lead to one.
pub fn Skips.behind_name(self, name: Str, file: Int, route: Route) -> Bool {
  match route {
    :by_any_name => @by_any_name.has(file, name)
    :by_calls => @by_calls.has(file, name)
  }
}

// The same for any name in a function's body, which leaves out the fixtures that it asks for. A
// method may call what only the test's own file can see.
pub fn Skips.in_body(self, function: Function, test_file: Int, route: Route) -> Bool {
  file = if function.home is :in_class(_, _) { test_file } else { function.span.file }
  function.any_outer_name(name => @behind_name(name, file, route))
}

// Returns whether a test's parameter seems to come from a fixture that may skip, or that asks for
// one that may. `in_class` is the fixture of that name that the test's class has.
pub fn Skips.behind_parameter(self, name: Str, in_class: read Function?, test_file: Int) -> Bool {
  fixture = in_class else return @fixtures.has(test_file, name)
  leads_to_skip(fixture, test_file, @by_any_name)
}
