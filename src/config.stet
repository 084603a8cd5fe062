// The settings, which say how tests are discovered and what each name does. Each is a list of
// patterns, in which `*` stands for any text and `?` for one character.
import glob

pub table Key        | standard: Str                       | about: Str {
  source_files       | "*.py"                              | "Files to read, when a folder is searched"
  ignore             | ".* __pycache__ node_modules venv"  | "Files and folders to leave out of the search"
  test_files         | "test_*.py *_test.py"               | "Files in which the runner looks for tests"
  helper_files       | "tests/* conftest.py"               | "Files whose functions are followed, even with no assertion in them"
  test_names         | "test*"                             | "Functions that the runner takes for tests"
  test_classes       | "Test*"                             | "Classes in which it looks for tests"
  test_bases         | "*TestCase"                         | "Outside classes in whose heirs it does so, whatever their names"
  hook_names         | "setup* teardown* setUp* tearDown*" | "Functions that the runner calls, and that aren't tests"
  accepted_skips     | ""                                  | "Hooks and fixtures whose skips are known and accepted"
  skip_marks         | "skip *.skip"                       | "Decorators that turn a test off"
  skip_if_marks      | standard_skip_ifs                   | "Decorators that do so if their first argument is true"
  skip_unless_marks  | "skipUnless *.skipUnless"           | "Decorators that do so if it's false"
  may_fail_marks     | standard_may_fails                  | "Decorators that have the runner ignore a failure"
  harmless_marks     | "*.mark.*"                          | "Decorators that change nothing about passing or failing"
  file_marks         | "pytestmark"                        | "Variables that hold decorators for every test in their file or class"
  assert_true        | "assert_true self.assertTrue"       | "Assertions that their first argument is true"
  assert_false       | "assert_false self.assertFalse"     | "Assertions that their first argument is false"
  assert_none        | "self.assertIsNone"                 | "Assertions that their first argument is None"
  assert_not_none    | "self.assertIsNotNone"              | "Assertions that their first argument isn't None"
  assert_equal       | "assert_equal self.assertEqual"     | "Assertions that their first two arguments are equal"
  assert_not_equal   | "self.assertNotEqual"               | "Assertions that a != b, for their first two arguments"
  assert_is          | "self.assertIs"                     | "Assertions that a is b"
  assert_is_not      | "self.assertIsNot"                  | "Assertions that a is not b"
  assert_in          | "self.assertIn"                     | "Assertions that a is in b"
  assert_not_in      | "self.assertNotIn"                  | "Assertions that a is not in b"
  assert_less        | "self.assertLess"                   | "Assertions that a < b"
  assert_at_most     | "self.assertLessEqual"              | "Assertions that a <= b"
  assert_greater     | "self.assertGreater"                | "Assertions that a > b"
  assert_at_least    | "self.assertGreaterEqual"           | "Assertions that a >= b"
  assert_raises      | standard_raises                     | "Assertions that the body of a `with` raises an error"
  assert_raises_text | "self.assertRaisesRegex"            | "The same, with a pattern for the error's text as the second argument"
  assertions         | "assert_* *.assert_* self.assert*"  | "All other assertions"
  comparisons        | standard_comparisons                | "Calls that hold whenever their first two arguments are one value"
  fail_calls         | "fail pytest.fail self.fail"        | "Calls that fail a test"
  skip_calls         | standard_skips                      | "Calls that skip the rest of a test"
  may_skip_calls     | "importorskip pytest.importorskip"  | "Calls that do so if outside code says so"
  suppressors        | "suppress contextlib.suppress"      | "Calls that have a `with` ignore the errors that they name"
  sub_tests          | "self.subTest"                      | "Calls that have a `with` change nothing"
  stand_ins          | standard_stand_ins                  | "Calls that make a stand-in"
  patchers           | standard_patchers                   | "Calls that have a `with` put a stand-in in a name's place"
  preset_answers     | "return_value"                      | "Attributes that hold a stand-in's answer"
  computed_answers   | "side_effect wraps"                 | "Attributes that have a stand-in work its answer out"
  builtins           | standard_builtins                   | "The language's own calls, which change nothing and aren't under test"
  pure_calls         | ""                                  | "Calls under test that change nothing, so that the same arguments give the same result"
}

const standard_skip_ifs = "skipif skip_if skipIf *.skipif *.skipIf"

const standard_may_fails = "xfail *.xfail expectedFailure *.expectedFailure"

const standard_raises = "assert_raises raises pytest.raises self.assertRaises"

const standard_comparisons =
  "isclose *.isclose *allclose assert_almost_equal *.assert_almost_equal self.assertAlmostEqual"

const standard_skips = "skip pytest.skip pytest.xfail SkipTest *.SkipTest self.skipTest"

const standard_stand_ins =
  "Mock MagicMock AsyncMock create_autospec Stub *.Mock *.MagicMock *.AsyncMock *.create_autospec"

const standard_patchers = "patch patch.object mock.patch *.mock.patch *.mock.patch.object"

const standard_builtins = "abs all any approx bool dict enumerate float int isinstance len list max min print pytest.approx range repr reversed round set sorted str sum tuple type zip"

// The settings for assertions that stand for a plain `assert`.
pub const plain_assertions: List<Key> = [
  :assert_true,
  :assert_false,
  :assert_none,
  :assert_not_none,
  :assert_equal,
  :assert_not_equal,
  :assert_is,
  :assert_is_not,
  :assert_in,
  :assert_not_in,
  :assert_less,
  :assert_at_most,
  :assert_greater,
  :assert_at_least,
]

pub type Config { patterns: Map<Key, List<Pattern>> }
  claim every key in Key.all { @patterns.has(key) }

// Every call on every path is matched against dozens of patterns, so most names are turned away by
// `core`, the longest stretch of the pattern that has no wildcard.
type Pattern { text: Text, core: Text }

fn Pattern.new(text: Str) -> Pattern {
  stretches = text.split_in(ascii_set("*?\\")).list()
  Pattern { text, core: stretches.max_by(stretch => stretch.size) else "" }
}

fn Pattern.matches(self, name: Str) -> Bool {
  if @core.size == @text.size {
    name == @text
  } else {
    name.contains(@core) and glob.matches_wildcard(@text, name)
  }
}

pub data BadSetting { line: Int, message: Text }

pub fn Config.standard() -> Config {
  Config { patterns: Map.of(Key.all, key => (key, patterns_in(key.standard))) }
}

fn patterns_in(text: Str) -> List<Pattern> { text.words().map(word => Pattern(word)) }

// Reads lines such as `key = a b`, which replaces a standard setting, and `key += a b`.
pub fn parse(text: Str) -> Config {
  var config = Config.standard()
  for at, whole_line in text.trim_prefix("\u{feff}").lines() {
    line = at + 1
    (setting, _) = whole_line.cut('#')
    if setting.is_blank() { continue }
    (left, some(right)) = setting.cut('=')
      else fail BadSetting { line, message: "expected `name = patterns` or `name += patterns`" }

    name = left.trim_suffix("+").trim()
    key = Key.from_name(name) else fail BadSetting { line, message: "no setting is named `{name}`" }

    // These would become a part of the pattern, which would then silently match nothing.
    if right.find_in(ascii_set(`,"'[]=`)) is not none {
      fail BadSetting { line, message: "separate patterns with spaces, and no quotes or commas" }
    }

    edit patterns = config.patterns.get_or_insert(key, [])
    if not left.ends_with("+") { patterns.clear() }
    patterns.append(patterns_in(right))
  }

  config
}

// Returns a settings file that spells out every setting.
pub fn Config.shown(self) -> Text {
  @patterns
    .map(
      (
        key,
        patterns,
      ) => "# {key.about}.\n{([key.name + " ="] + patterns.map(pattern => pattern.text)).join(" ")}\n"
    )
    .join("\n")
}

pub fn Config.matches(self, key: Key, name: Str) -> Bool {
  @patterns[key].any(pattern => pattern.matches(name))
}

pub fn Config.is_empty(self, key: Key) -> Bool { @patterns[key].is_empty() }

// A pattern with a slash is for the end of the path, and any other is for its last name.
pub fn Config.matches_path(self, key: Key, path: Str) -> Bool {
  name = path.cut_last('/').1 else path
  @patterns[key].any(pattern => {
    if not pattern.text.has('/') { return pattern.matches(name) }
    glob.matches_wildcard("*/{pattern.text.trim_prefix("./").trim_suffix("/")}", "/{path}")
  })
}
