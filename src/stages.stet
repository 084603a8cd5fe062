// What the checker is doing, as it follows a file and then a test in it.

// Only a path has a plan, so nothing else can fork. Without one, a top level is followed just one
// way, on which outside code raises no error.
pub table Stage     | is_on_a_path: Bool | is_after_fixtures: Bool {
  // A test's file is loaded, and then its fixtures and callbacks are given to outside code. Each
  // path starts from a copy of the state in which that ends.
  loading           | false              | false
  registering       | false              | false
  loaded            | false              | false

  // A test's marks are worked out, its class's setup hooks are followed, and then its body is.
  marking           | true               | false
  in_hook           | true               | true
  in_test           | true               | true

  // A probe only looks for a skip that comes before a test: in a top level, past what can't be
  // followed there, or in a hook or a fixture that's followed by itself.
  probing_top_level | false              | false
  probing_setup     | true               | true
}
