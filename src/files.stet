// Reads the files and folders that the command line names.
import cli
import io
import system
import ./config { Config }
import ./suites { Source }

type Found {
  sources: List<Source> = [],
  identities: Set<(Int, Int)> = Set(),  // A file that's named twice is still read once.
}

pub fn read_sources(operands: [cli.File], settings: Config) -> List<Source> {
  var found = Found {}
  for operand in operands {
    if stat_of(operand.path()).kind == :folder {
      found.add_folder(operand, settings)
    } else {
      found.add(operand.path(), operand.text())
    }
  }

  found.sources
}

fn stat_of(path: Path) -> system.Stat { io.stat(path) else fail io.error(path, :missing) }

fn Found.add_folder(edit self, folder: cli.File, settings: Config) {
  prefix = "{folder.text().trim_suffix("/")}/"
  for entry in io.walk(folder.path(), below => not settings.matches_path(:ignore, prefix + below)) {
    name = prefix + entry.name
    if settings.matches_path(:ignore, name) { continue }
    if entry.stat.kind is :file | :link and settings.matches_path(:source_files, name) {
      @add(entry.path, name)
    } else if entry.stat.kind == :link and leads_outside(entry.path) {
      _ = io.report(0, "cannotfail: {name} is a link out of the folder, and isn't followed")
    }
  }
}

fn leads_outside(link: Path) -> Bool {
  _ = io.stat(link) catch error { return error.reason == :denied }
  false
}

// Bytes that aren't UTF-8 are usually in a comment or a string, so they don't stop the check.
fn Found.add(edit self, path: Path, name: Str) {
  stat = stat_of(path)
  if not @identities.add((stat.device, stat.inode)) { return }
  @sources.push(Source { path: name.trim_prefix("./"), text: io.read(path).utf8_lossy() })
}
