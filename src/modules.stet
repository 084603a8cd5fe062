// Says which files are a part of the suite, and which file an import names.
import ./config { Config }
import ./scripts { Script }

// A module is known by its stem, which is its path without the extension or a final /__init__.
pub type Modules {
  files: Map<Text, Int> = Map(),
  folders: Set<Text> = Set(),
  pub readonly all_files: Set<Int> = Set(),
}

// For each file, those that import it, and those that it imports.
pub type Importers { by_file: Map<Int, List<Int>> = Map(), imported: Map<Int, List<Int>> = Map() }

// The runner loads a file of this name for all the tests in its folder and below.
const shared_fixtures = "conftest"

// Code under test may lie among the tests, and mustn't be taken for their helpers. So a file is
// followed only if the settings name it, or it has a check, or it imports a file that has one.
// Returns those that are followed, and then all.
pub fn Modules.find(
  scripts: [Script],
  paths: [List<Text>],  // For each script, all of its own.
  settings: Config,
  has_check: fn(Script) -> Bool,
) -> (Modules, Modules, Importers) {
  var everything = Modules {}
  for file, own in paths { everything.add(own, file) }

  var importers = Importers {}
  for file, script in scripts {
    for name in imported_names(script) {
      importers.add(everything.files[everything.resolve(script.path, name) else continue], file)
    }
  }

  var checking = Set<Int>(), followed = Modules {}
  for file, script in scripts {
    if has_check(script) { _ = importers.spread(file, edit checking) }
  }

  for file, script in scripts {
    is_named = paths[file].any(path => {
      settings.matches_path(:test_files, path) or settings.matches_path(:helper_files, path)
    })

    if is_named or checking.has(file) { followed.add(paths[file], file) }
    for shared in everything.shared_files_above(script.path) { importers.add(shared, file) }
  }

  (followed, everything, importers)
}

// Returns the files that the runner loads for a test at this path, beginning with the nearest.
pub fn Modules.shared_files_above(self, path: Str) -> List<Int> {
  var found = List<Int>(), folder = parent(path.trim_prefix("/"))
  while folder is some(above) {
    if @file_of(inside(above, shared_fixtures)) is some(shared) { found.push(shared) }
    folder = parent(above)
  }

  found
}

fn Importers.add(edit self, imported: Int, importer: Int) {
  @by_file.get_or_insert(imported, []).push(importer)
  @imported.get_or_insert(importer, []).push(imported)
}

// Returns these files, with all that they import, directly or not.
pub fn Importers.seen_from(self, files: [Int]) -> Set<Int> {
  var seen = Set.of(files), at = 0
  while at < seen.size {
    file = seen.key_at(at)
    at += 1
    for imported in @imported.get(file) else continue { seen.add(imported) }
  }

  seen
}

// Adds a file to `reached`, with all that import it, directly or not. Returns those that are new.
pub fn Importers.spread(self, file: Int, edit reached: Set<Int>) -> List<Int> {
  var added = List<Int>(), at = 0
  if reached.add(file) { added.push(file) }
  while added.get(at) is some(imported) {
    at += 1
    for importer in @by_file.get(imported) else continue {
      if reached.add(importer) { added.push(importer) }
    }
  }

  added
}

// Importing a.b also imports a.
fn imported_names(script: Script) -> List<Text> {
  var names = Set<Text>()
  for imported in script.imports {
    dots = imported.name.skip(0, ".")
    if dots > 0 { names.add(imported.name[..dots]) }
    for at in dots..imported.name.size {
      if imported.name[at] == '.' { names.add(imported.name[..at]) }
    }

    names.add(imported.name)
  }

  names.keys()
}

fn parent(path: Str) -> Text? {
  if path.is_empty() { return none }
  (folder, name) = path.cut_last('/')
  if name is none { "" } else { folder }
}

pub fn inside(folder: Str, name: Str) -> Text {
  if folder.is_empty() or name.is_empty() { folder + name } else { "{folder}/{name}" }
}

fn Modules.add(edit self, paths: [Text], file: Int) {
  @all_files.add(file)
  for path in paths {
    // A leading slash is dropped, here and in `resolve`, so that every path has the parent "".
    stem = path.trim_prefix("/").cut_last('.').0.trim_suffix("/__init__")
    @files[stem] = file
    var folder = parent(stem)
    while folder is some(path_above) and @folders.add(path_above) { folder = parent(path_above) }
  }
}

pub fn Modules.file_of(self, stem: Str) -> Int? { @files.get(stem) }

pub fn Modules.has(self, stem: Str) -> Bool { @files.has(stem) or @folders.has(stem) }

// Looks for a module's file beside the importing file, and then in each folder above that. A bare
// folder doesn't count, since a folder of tests often has the name of the code that it tests.
pub fn Modules.resolve(self, importer: Str, name: Str) -> Text? {
  dots = name.skip(0, ".")
  relative = name[dots..].replace(".", "/")
  var folder = try parent(importer.trim_prefix("/"))
  for _ in 1..dots { folder = try parent(folder) }
  loop {
    stem = inside(folder, relative)
    if @files.has(stem) { return stem }
    if dots > 0 { return none }
    folder = try parent(folder)
  }
}
