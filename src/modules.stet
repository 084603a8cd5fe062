// Says which files are a part of the suite, and which file an import names.
import ./config { Config }
import ./scripts { Script }

// A module is known by its stem, which is its path without the extension or a final /__init__.
pub type Modules { files: Map<Text, Int> = Map(), folders: Set<Text> = Set() }

// Code under test may lie among the tests, and mustn't be taken for their helpers. So a file is
// followed only if the settings name it, or it has a check, or it imports a file that has one.
pub fn Modules.find(scripts: [Script], settings: Config, has_check: fn(Script) -> Bool) -> Modules {
  var everything = Modules {}, checking = Set<Int>()
  for file, script in scripts {
    everything.add(script.path, file)
    if has_check(script) { checking.add(file) }
  }

  var importers = Map<Int, List<Int>>()
  for file, script in scripts {
    for name in imported_names(script) {
      stem = everything.resolve(script.path, name) else continue
      importers.get_or_insert(everything.file_of(stem) else continue, []).push(file)
    }
  }

  var waiting = checking.keys()
  while waiting.pop() is some(file) {
    for importer in importers.get(file) else [] {
      if checking.add(importer) { waiting.push(importer) }
    }
  }

  var followed = Modules {}
  for file, script in scripts {
    is_named = settings.matches_path(:test_files, script.path)
      or settings.matches_path(:helper_files, script.path)
    if is_named or checking.has(file) { followed.add(script.path, file) }
  }

  followed
}

fn imported_names(script: Script) -> List<Text> {
  var names = List<Text>()
  for statement in script.top_level {
    if statement.action is :import_modules(imports) {
      names.append(imports.map(imported => imported.name))
    }

    :import_names(source, members) = statement.action else continue
    names.push(source)
    for member in members { names.push("{source.trim_suffix(".")}.{member.name}") }
  }

  names
}

fn parent(path: Str) -> Text? {
  if path.is_empty() { return none }
  (folder, name) = path.cut_last('/')
  if name is none { "" } else { folder }
}

pub fn inside(folder: Str, name: Str) -> Text {
  if folder.is_empty() or name.is_empty() { folder + name } else { "{folder}/{name}" }
}

fn Modules.add(edit self, path: Str, file: Int) {
  // A leading slash is dropped, here and in `resolve`, so that every path has the parent "".
  stem = path.trim_prefix("/").cut_last('.').0.trim_suffix("/__init__")
  @files[stem] = file
  var folder = parent(stem)
  while folder is some(path_above) and @folders.add(path_above) { folder = parent(path_above) }
}

pub fn Modules.file_of(self, stem: Str) -> Int? { @files.get(stem) }

pub fn Modules.has(self, stem: Str) -> Bool { @files.has(stem) or @folders.has(stem) }

// Looks for a module's file beside the importing file, and then in each folder above that. A bare
// folder doesn't count, since a folder of tests often has the name of the code that it tests.
pub fn Modules.resolve(self, importer: Str, name: Str) -> Text? {
  dots = name.skip(0, ".")
  relative = name[dots..].replace(".", "/")
  var folder = try parent(importer.trim_prefix("/"))
  for _ in 1..dots { folder = try parent(folder) }
  loop {
    stem = inside(folder, relative)
    if @files.has(stem) { return stem }
    if dots > 0 { return none }
    folder = try parent(folder)
  }
}
