// What happens along a path, kept so that a finding can show it.
import ./lexer { Span }
import ./values { Basis }

// For a step in a helper, `origin` is the call in the test's own body. Otherwise it's `span`.
pub data Step { span: Span, origin: Span, event: Event, is_in_hook: Bool = false }

pub type Event =
  | inherited           // The test is run by an heir of its class.
  | chose(Bool)         // A condition that could have gone either way.
  | found(Bool, Basis)  // A condition that couldn't.
  | guessed             // The checker couldn't work something out, so the path may be impossible.
  | copied              // A name is given to a value that already has one.
  | discarded           // A comparison's result isn't used.
  | preset              // A stand-in is told what to answer.
  | called_outside
  | gave_away(Text)  // A function with an assertion in it is given to outside code.
  | entered          // A helper is called.
  | returned
  | jumped                // By `break` or `continue`.
  | ran_out(rounds: Int)  // A loop has no more items.
  | held                  // A real assertion holds.
  | held_anyway(Basis)    // An assertion holds whatever the code under test does.
  | held_again(Basis)     // An assertion holds because of the way that earlier forks went.
  | broke                 // An assertion fails.
  | raised                // By a `raise` in the suite.
  | skipped
  | raised_outside
  | caught
  | expected  // An error is caught by an assertion that there is one.
  | dropped   // A `finally` is left by a jump, while an error is on its way up.

pub fn place_of_skip(path: [Step]) -> Span {
  (path.last_where(step => step.event == :skipped)
    else panic("a skip is noted as it's raised")).span
}
