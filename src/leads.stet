// Finds which of the suite's functions seem to lead to something, such as an assertion or a skip.
// That goes by names, so each name comes with the files that can see such a function. What's said
// of a test mustn't depend on any other file.
import ./modules { Importers }
import ./scripts { Function, Script }

// Some names, each with the files that can see what it stands for.
pub type Sightings { files: Map<Text, Set<Int>> = Map() }

pub fn Sightings.new() -> Sightings { Sightings {} }

pub fn Sightings.has(self, file: Int, name: Str) -> Bool {
  @files.get(name.trim_prefix("."))?.has(file) == true
}

// Adds a name that `home` defines. Returns the files that couldn't see it until now.
fn Sightings.add(edit self, name: Str, home: Int, importers: Importers) -> List<Int> {
  importers.spread(home, edit @files.get_or_insert(name, Set()))
}

// The names that are looked for, and the functions that seem to lead to one of them.
pub type Leads { goals: Set<Text>, functions: Sightings }

pub fn Leads.new() -> Leads { Leads { goals: Set(), functions: Sightings() } }

pub fn Leads.has(self, file: Int, name: Str) -> Bool {
  @goals.has(name) or @functions.has(file, name)
}

// What's needed to follow names from one file to another.
pub data Finder {
  scripts: [Script],
  followed: read Set<Int>,
  importers: read Importers,
  mentions: read Set<Text>,  // Those of all the scripts.
}

// A function leads on by its `names_in`. Another name for something counts as that, if it's given
// by `as` or is among a script's `aliases_in`.
pub fn Finder.leads_to(
  self,
  goals: Set<Text>,
  names_in: fn(Function) -> List<Text>,
  aliases_in: fn(Script) -> List<(Text, Text)>,
) -> Leads {
  var users = Map<Text, Map<Int, List<Text>>>(), waiting = List<(Int, Text)>()
  for file in @followed {
    for (user, name) in aliases_in(@scripts[file]) + @uses_in(@scripts[file], names_in) {
      if goals.has(name) { waiting.push((file, user)) }
      users.get_or_insert(name.trim_prefix("."), Map()).get_or_insert(file, []).push(user)
    }
  }

  var functions = Sightings()
  while waiting.pop() is some((home, name)) {
    for file in functions.add(name, home, @importers) {
      for user in (users.get(name) else break).get(file) else continue {
        waiting.push((file, user))
      }
    }
  }

  Leads { goals, functions }
}

// Returns each function that's mentioned anywhere, with each name that it leads on by, and each
// name that's given by `as`, with the one that it stands for.
fn Finder.uses_in(
  self,
  script: Script,
  names_in: fn(Function) -> List<Text>,
) -> List<(Text, Text)> {
  var uses = List<(Text, Text)>()
  for function in script.functions {
    if not is_mentioned(function.name, @mentions) { continue }
    for name in take names_in(function) { uses.push((function.name, name)) }
  }

  for imported in script.imports {
    if imported.alias is some(alias) and imported.name.cut_last('.').1 is some(name) {
      uses.push((alias, name))
    }
  }

  uses
}

// Finds the fixtures outside classes that `is_wanted` holds for, by the names that tests ask for.
pub fn Finder.fixtures_where(self, is_wanted: fn(Function) -> Bool) -> Sightings {
  var found = Sightings()
  for file, script in @scripts {
    for function in script.functions {
      if not function.is_file_fixture() { continue }
      name = function.fixture?.name else function.name
      if @mentions.has(name) and is_wanted(function) { _ = found.add(name, file, @importers) }
    }
  }

  found
}

pub fn Finder.sightings_of(self, names_in: fn(Script) -> Set<Text>) -> Sightings {
  var found = Sightings()
  for file, script in @scripts {
    for name in names_in(script) { _ = found.add(name, file, @importers) }
  }

  found
}

pub fn is_mentioned(name: Str, mentions: Set<Text>) -> Bool {
  mentions.has(name) or mentions.has(".{name}")
}
