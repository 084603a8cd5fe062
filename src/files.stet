// Reads the files and folders that the command line names.
import cli
import io
import system
import ./config { Config }
import ./suites { Source }

type Found {
  sources: List<Source> = [],
  positions: Map<(Int, Int), Int> = Map(),  // A file that has two names is still read once.
  links: Set<Text> = Set(),
}

pub fn read_sources(operands: [cli.File], settings: Config) -> List<Source> {
  var found = Found {}
  for operand in operands {
    if stat_of(operand.path()).kind == :folder {
      found.add_folder(operand, settings)
    } else {
      found.add(operand.path(), operand.text().trim_prefix("./"))
    }
  }

  for edit source in found.sources { choose_path(edit source, found.links, settings) }
  found.sources
}

// A file is listed under a name that the runner collects, and if possible one that isn't a link.
fn choose_path(edit source: Source, links: Set<Text>, settings: Config) {
  if source.other_paths.is_empty() { return }
  var paths = source.paths()
  paths.sort_by(path => (not settings.matches_path(:test_files, path), links.has(path)))
  source.path = paths.remove(0)
  source.other_paths = paths
}

fn stat_of(path: Path) -> system.Stat { io.stat(path) else fail io.error(path, :missing) }

fn Found.add_folder(edit self, folder: cli.File, settings: Config) {
  prefix = "{folder.text().trim_suffix("/")}/"
  for entry in io.walk(folder.path(), below => not settings.matches_path(:ignore, prefix + below)) {
    name = prefix + entry.name
    if settings.matches_path(:ignore, name) { continue }
    if entry.stat.kind is :file | :link and settings.matches_path(:source_files, name) {
      if entry.stat.kind == :link { @links.add(name.trim_prefix("./")) }
      @add(entry.path, name.trim_prefix("./"))
    } else if entry.stat.kind == :link and leads_outside(entry.path) {
      _ = io.report(0, "cannotfail: {name} is a link out of the folder, and isn't followed")
    }
  }
}

fn leads_outside(link: Path) -> Bool {
  _ = io.stat(link) catch error { return error.reason == :denied }
  false
}

// Bytes that aren't UTF-8 are usually in a comment or a string, so they don't stop the check.
fn Found.add(edit self, path: Path, name: Str) {
  stat = stat_of(path)
  if @positions.get((stat.device, stat.inode)) is some(at) {
    return @sources[at].other_paths.push(name)
  }

  @positions[(stat.device, stat.inode)] = @sources.size
  @sources.push(Source { path: name, text: io.read(path).utf8_lossy() })
}
