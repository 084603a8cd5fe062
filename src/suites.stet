// All the scripts that were read, and the settings to read them by.
import ./config { Config }
import ./scripts { Function, Script }

pub data Source { path: Text, text: Text }

// A function, by the position of its script in the suite and its own position in that script.
pub data FunctionId { file: Int, index: Int }

pub type Suite { pub readonly scripts: List<Script>, pub readonly config: Config }

pub fn Suite.new(sources: [Source], take config: Config) -> Suite {
  var parsed = List<Script>()
  for file, source in sources { parsed.push(scripts.parse(source.path, source.text, file)) }
  Suite { scripts: parsed, config }
}

pub fn Suite.function(self, id: FunctionId) -> read Function {
  @scripts[id.file].functions[id.index]
}
