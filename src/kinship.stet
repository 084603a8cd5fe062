// Says which classes a name may lead to, where the code that would tell isn't followed. This goes
// by names alone, so it may find too many.
import ./expressions { Expr }
import ./lexer { Span }
import ./names { last_part, mentions_in }
import ./scripts
import ./statements { Statement }
import ./suites { ClassId, Suite }

pub type Kinship {
  near_tests: Set<Int>,  // The files that have a test in a class, or import a file that has.
  near_unfollowed: Set<Int>,  // The same, where that file isn't followed.
  names: Map<Int, Names> = Map(),  // By file, for those that were asked about.
}

type Names {
  classes: Map<Text, List<Int>> = Map(),
  sources: Map<Text, List<Text>> = Map(),  // The names that a variable may get a class from.
  switched_on: Set<Text> = Set(),          // Those that may be given a `__test__` of True.
}

pub fn Kinship.new(suite: Suite) -> Kinship {
  var homes = List<Int>()
  for file, script in suite.scripts {
    has_tests = script.functions.any(function => {
      function.home is :in_class(_, _) and suite.config.matches(:test_names, function.name)
    })

    if has_tests { homes.push(file) }
  }

  Kinship {
    near_tests: suite.with_importers(homes),
    near_unfollowed: suite.with_importers(homes.filter(file => not suite.is_followed(file))),
  }
}

pub fn Kinship.sees_unfollowed_tests(self, file: Int) -> Bool { @near_unfollowed.has(file) }

// Returns the files that one can see, and that can see a test in a class.
fn Kinship.files_for(edit self, suite: Suite, file: Int) -> List<Int> {
  if not @near_tests.has(file) { return [] }
  files = suite.files_seen_from(file).keys().filter(seen => @near_tests.has(seen))
  for seen in files {
    _ = @names.get_or_insert_by(seen, () => names_in(suite, seen))
  }

  files
}

fn names_in(suite: Suite, file: Int) -> Names {
  script = suite.scripts[file]
  var names = Names {}
  for index, class in script.classes {
    names.classes.get_or_insert(class.name, []).push(index)
    if class.switch_values().any(may_be_true) { names.switched_on.add(class.name) }
  }

  for (owner, value) in scripts.switches_in(script.top_level) {
    dotted = owner?.dotted_name() else continue
    if may_be_true(value) { names.switched_on.add(last_part(dotted)) }
  }

  for (name, other) in script.other_names() { names.sources.get_or_insert(name, []).push(other) }
  names.add_assignments(suite, script.top_level)
  for function in script.functions {
    if function.mentions.has("class") or function.mentions.has("type") {
      names.sources.get_or_insert(function.name, []).append(function.mentions.keys())
    }
  }

  names
}

fn may_be_true(value: Expr) -> Bool { value.form is not :constant(known) or known == :flag(true) }

fn Names.add_assignments(edit self, suite: Suite, block: [Statement]) {
  for statement in block {
    targets: List<Text> = match statement.action {
      :assign(assigned, _) => assigned.flat_map(target => mentions_at(suite, target.span))
      :unreadable(_, some(name)) => [name]
      else => []
    }

    for target in targets {
      others = mentions_at(suite, statement.span).filter(name => name != target)
      @sources.get_or_insert(target, []).append(others)
    }

    @add_assignments(suite, statement.children())
  }
}

pub fn mentions_at(suite: Suite, span: Span) -> List<Text> {
  code = suite.scripts[span.file].source[span.start..span.end]
  mentions_in(lexer.lex(code, span.file).lines).keys()
}

// Returns the classes that these names may stand for in a file, with their ancestors.
pub fn Kinship.classes_behind(edit self, suite: Suite, file: Int, names: [Text]) -> List<ClassId> {
  if names.is_empty() { return [] }
  files = @files_for(suite, file)
  var waiting = copy names, seen = Set<Text>(), found = List<ClassId>()
  while waiting.pop() is some(dotted) {
    name = last_part(dotted)
    if not seen.add(name) { continue }
    for home in files {
      if @names[home].sources.get(name) is some(others) { waiting.extend(others) }
      for index in @names[home].classes.get(name) else continue {
        found.push(ClassId { file: home, index })
        waiting.append(suite.scripts[home].classes[index].base_mentions.keys())
      }
    }
  }

  found
}

// Returns the names that a file's variable may get a class from.
pub fn Kinship.sources_of(edit self, suite: Suite, file: Int, name: Str) -> List<Text> {
  @files_for(suite, file).flat_map(home => @names[home].sources.get(name) else [])
}

pub fn Kinship.is_class_name(edit self, suite: Suite, file: Int, name: Str) -> Bool {
  @files_for(suite, file).any(home => @names[home].classes.has(name))
}

// Returns the names of the classes that a file imports, and that the runner may collect there.
pub fn Kinship.imported_test_classes(edit self, suite: Suite, file: Int) -> List<Text> {
  var found = List<Text>(), switched_on = Set<Text>()
  for home in @files_for(suite, file) { switched_on.add_all(@names[home].switched_on) }
  for imported in suite.scripts[file].imports {
    (source, member) = imported.source_and_member() else continue
    for home in @files_for(suite, suite.imported_file(file, source) else continue) {
      classes = @names[home].classes
      for name in if member == "*" { classes.keys() } else { [member] } {
        has_base = (classes.get(name) else continue).any(index => {
          bases = suite.scripts[home].classes[index].base_mentions
          bases.any(base => base is not ("object" | "ABC" | "abc" | ".ABC" | "abc.ABC"))
        })

        seen_as = imported.alias else name
        is_marked = suite.config.matches(:test_classes, seen_as)
          or switched_on.has(name)
          or switched_on.has(seen_as)
        if has_base or is_marked { found.push(name) }
      }
    }
  }

  found
}
