// What an entry expects of a test.
import ./lines { Invalid }

// The outcomes that a run may have, and how it's run. A flaky test has more than one outcome.
pub data Results {
  pass: Bool = false,
  failure: Bool = false,
  image_only_failure: Bool = false,
  timeout: Bool = false,
  crash: Bool = false,
  slow: Bool = false,
  retry_on_failure: Bool = false,
}

pub type Expectation = skip | run(Results)

// What's expected of a test that no entry applies to.
pub const passes: Expectation = :run(Results { pass: true })

pub Expectation is Shown {
  fn text(self) -> Text {
    :run(results) = self else return "[ Skip ]"
    var words = "["
    if results.pass { words.add(" Pass") }
    if results.failure { words.add(" Failure") }
    if results.image_only_failure { words.add(" ImageOnlyFailure") }
    if results.timeout { words.add(" Timeout") }
    if results.crash { words.add(" Crash") }
    if results.slow { words.add(" Slow") }
    if results.retry_on_failure { words.add(" RetryOnFailure") }
    words + " ]"
  }
}

const known_words =
  "Pass, Failure, ImageOnlyFailure, Timeout, Crash, Slow, RetryOnFailure, Skip or WontFix"

pub fn parse(words: [Str]) -> Expectation {
  claim succeeds
    == (words.size > 0 and every word in words {
      word is "Pass" | "Failure" | "ImageOnlyFailure" | "Timeout" | "Crash"
        or word is "Slow" | "RetryOnFailure" | "Skip" | "WontFix"
    })

  claim if succeeds {
    (result == :skip) == (words.has("Skip") or words.has("WontFix"))
  }

  claim if succeeds and result is :run(expected) {
    expected == Results {
      pass: words.has("Pass") or every word in words { word is "Slow" | "RetryOnFailure" },
      failure: words.has("Failure"),
      image_only_failure: words.has("ImageOnlyFailure"),
      timeout: words.has("Timeout"),
      crash: words.has("Crash"),
      slow: words.has("Slow"),
      retry_on_failure: words.has("RetryOnFailure"),
    }
  }

  if words.is_empty() { fail Invalid { reason: "the list of results is empty" } }

  var results = Results {}, is_skip = false
  for word in words {
    match word {
      "Pass" => results.pass = true
      "Failure" => results.failure = true
      "ImageOnlyFailure" => results.image_only_failure = true
      "Timeout" => results.timeout = true
      "Crash" => results.crash = true
      "Slow" => results.slow = true
      "RetryOnFailure" => results.retry_on_failure = true
      "Skip" | "WontFix" => is_skip = true
      else => fail Invalid { reason: "'{word}' isn't {known_words}" }
    }
  }

  // Beside a skip, the other results only record why.
  if is_skip { return :skip }
  if not (results.failure or results.image_only_failure or results.timeout or results.crash) {
    results.pass = true
  }

  :run(results)
}

expect parse(["Pass"]) == passes
expect parse([each("Skip", "WontFix")]) == :skip
expect parse(["Timeout", "Failure", "Timeout"]) == :run(Results { failure: true, timeout: true })
expect parse(["Crash"]) == :run(Results { crash: true })
expect parse(["Crash", "Timeout", "Failure", "Pass"]).text() == "[ Pass Failure Timeout Crash ]"
expect parse([each("Failure", "Pass", "Slow", "Skip"), each("Skip", "WontFix")]) == :skip
expect parse([each("Skip", "WontFix"), "Slwo"]) fails Invalid { .. }
expect parse(["RetryOnFailure", "Slow"]).text() == "[ Pass Slow RetryOnFailure ]"
expect parse(["Slow", "ImageOnlyFailure"]).text() == "[ ImageOnlyFailure Slow ]"

test "results are reported in one order" {
  ordered = "Pass Failure ImageOnlyFailure Timeout Crash Slow RetryOnFailure"
  expect parse(ordered.words().list().reversed()).text() == "[ {ordered} ]"
}
