// What an entry expects of a test.
import ./lines { Invalid }

// The outcomes that a run may have. A flaky test has more than one.
pub data Outcomes {
  pass: Bool = false,
  failure: Bool = false,
  timeout: Bool = false,
  crash: Bool = false,
}

pub type Expectation = skip | run(Outcomes)

// What's expected of a test that no entry applies to.
pub const passes: Expectation = :run(Outcomes { pass: true })

pub Expectation is Shown {
  fn text(self) -> Text {
    :run(outcomes) = self else return "[ Skip ]"
    var words = "["
    if outcomes.pass { words.add(" Pass") }
    if outcomes.failure { words.add(" Failure") }
    if outcomes.timeout { words.add(" Timeout") }
    if outcomes.crash { words.add(" Crash") }
    words + " ]"
  }
}

pub fn parse(words: [Str]) -> Expectation {
  claim succeeds
    == (words.size > 0
      and ((every word in words { word == "Skip" })
        or every word in words { word is "Pass" | "Failure" | "Timeout" | "Crash" }))
  claim if succeeds {
    match result {
      :skip => words.has("Skip")
      :run(allowed) => not words.has("Skip")
        and allowed == Outcomes {
          pass: words.has("Pass"),
          failure: words.has("Failure"),
          timeout: words.has("Timeout"),
          crash: words.has("Crash"),
        }
    }
  }

  if words.is_empty() { fail Invalid { reason: "the list of results is empty" } }
  if words.all(word => word == "Skip") { return :skip }

  var outcomes = Outcomes {}
  for word in words {
    match word {
      "Pass" => outcomes.pass = true
      "Failure" => outcomes.failure = true
      "Timeout" => outcomes.timeout = true
      "Crash" => outcomes.crash = true
      "Skip" => fail Invalid { reason: "Skip can't be combined with another result" }
      else => fail Invalid { reason: "'{word}' isn't Pass, Failure, Timeout, Crash or Skip" }
    }
  }

  :run(outcomes)
}

expect parse(["Pass"]) == passes
expect parse(["Skip"]) == :skip
expect parse(["Timeout", "Failure", "Timeout"]) == :run(Outcomes { failure: true, timeout: true })
expect parse(["Crash"]) == :run(Outcomes { crash: true })
expect parse(["Crash", "Timeout", "Failure", "Pass"]).text() == "[ Pass Failure Timeout Crash ]"
expect parse(["Failure", "Skip"]) fails Invalid { .. }
