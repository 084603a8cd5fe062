// The functions and methods that the test runner calls by their names, and what's done with each.
import ./config { Config }

pub type Treatment =
  | followed                // A test's path goes through it.
  | may_skip                // It isn't followed. If it seems to skip, its tests are not understood.
  | may_skip_in_test_case   // The same, but only unittest calls it.
  | may_skip_unless_helper  // The same, unless the suite has some other use for it.
  | ignored                 // Its skips go unnoticed.

// What it's called on.
pub type Owner = file | class | instance

// These are known whatever `hook_names` says. Those that are followed come in the order in which
// they run.
pub table Hook    | spelling: Str    | owner: Owner | treatment: Treatment {
  set_up_class    | "setUpClass"     | :class       | :followed
  setup_class     | "setup_class"    | :class       | :followed
  setup_method    | "setup_method"   | :instance    | :followed
  set_up          | "setUp"          | :instance    | :followed
  init            | "__init__"       | :instance    | :may_skip_in_test_case
  run             | "run"            | :instance    | :may_skip_in_test_case
  async_set_up    | "asyncSetUp"     | :instance    | :may_skip_in_test_case
  run_test        | "runTest"        | :instance    | :ignored
  skip_test       | "skipTest"       | :instance    | :ignored
  sub_test        | "subTest"        | :instance    | :ignored
  async_tear_down | "asyncTearDown"  | :instance    | :ignored
  do_cleanups     | "doCleanups"     | :instance    | :ignored
  setup_module    | "setup_module"   | :file        | :may_skip
  set_up_module   | "setUpModule"    | :file        | :may_skip
  setup_function  | "setup_function" | :file        | :may_skip
}

pub const followed: List<Hook> = Hook.all.filter(hook => hook.treatment == :followed)

const by_spelling: Map<Text, Hook> = Map.of(Hook.all, hook => ("{hook.spelling}", hook))

pub fn method_named(name: Str) -> Hook? {
  hook = try by_spelling.get(name)
  if hook.owner == :file { none } else { hook }
}

// Fixtures may run before any hook that's followed, but not after `setUp`. That's the same as their
// running before the first and the last.
pub fn Hook.comes_after_fixtures(self) -> Bool { self is :set_up_class | :set_up }

// Returns whether unittest's own `TestCase` has a hook of this name, which does nothing.
pub fn is_empty_in_test_case(name: Str) -> Bool {
  name == Hook.set_up.spelling or name == Hook.set_up_class.spelling
}

// `hook_names` can make a setup hook even of a method that the table ignores.
pub fn treatment_of_method(name: Str, settings: Config) -> Treatment {
  known = method_named(name)?.treatment else Treatment.ignored
  if known == :ignored { by_settings(name, settings) } else { known }
}

// For a function at a file's top level.
pub fn treatment_of_function(name: Str, settings: Config) -> Treatment {
  if by_spelling.get(name) is some(hook) and hook.owner == :file { return hook.treatment }
  by_settings(name, settings)
}

// A name in `hook_names` may also be that of a fixture or of a helper. A teardown comes too late to
// skip a test.
fn by_settings(name: Str, settings: Config) -> Treatment {
  is_setup = settings.matches(:hook_names, name) and not name.starts_with("tear")
  if is_setup { :may_skip_unless_helper } else { :ignored }
}
