// Patterns that choose settings, such as `servers[*].host` or `**.*password*`.
import glob
import ./path { Step }

// `*` and `?` match within one step of a path, and `**` matches any number of steps.
pub type Pattern { steps: List<Text>, ignores_case: Bool = false }

pub fn parse(text: Str) -> Pattern? {
  Pattern { steps: (try path.parse(text)).map(step => step.name) }
}

// A secret that's missed gets printed, so its pattern ignores case, and one step with a wildcard
// matches at any depth.
pub fn parse_secret(text: Str) -> Pattern? {
  var pattern = Pattern { ..try parse(text.lower_ascii()), ignores_case: true }
  if pattern.steps.size == 1 and pattern.has_wildcard() { pattern.steps.insert(0, "**") }
  pattern
}

// A backslash makes the next character stand for itself.
pub fn Pattern.has_wildcard(self) -> Bool {
  @steps.any(step => {
    unescaped = step.replace(`\\`, "").replace(`\*`, "").replace(`\?`, "")
    unescaped.has('*') or unescaped.has('?')
  })
}

fn Pattern.step_matches(self, wanted: Str, name: Str) -> Bool {
  if @ignores_case { return glob.matches_wildcard(wanted, name.lower_ascii()) }
  glob.matches_wildcard(wanted, name)
}

// Returns whether it matches the path, or a section or a list that the path is inside.
pub fn Pattern.covers(self, steps: [Step]) -> Bool {
  @matches_by(steps.size, :any_prefix, (wanted, at) => @step_matches(wanted, steps[at].name))
}

// The same, for a path whose steps may each go by several names.
pub fn Pattern.covers_any(self, steps: [read List<Text>]) -> Bool {
  @matches_by(steps.size, :any_prefix, (wanted, at) => {
    steps[at].any(name => @step_matches(wanted, name))
  })
}

// Returns whether it matches this very path.
pub fn Pattern.names(self, steps: [Step]) -> Bool {
  @matches_by(steps.size, :whole, (wanted, at) => @step_matches(wanted, steps[at].name))
}

// How much of a path has to match.
type Extent = any_prefix | whole

fn Pattern.matches_by(
  self,
  step_count: Size,
  extent: Extent,
  matches: fn(Str, Int) -> Bool,
) -> Bool {
  var wanted = 0, at = 0, retry: (Int, Int)? = none
  while wanted < @steps.size or (extent is :whole and at < step_count) {
    if wanted < @steps.size and @steps[wanted] == "**" {
      wanted += 1
      retry = (wanted, at + 1)
    } else if at >= step_count {
      return false
    } else if wanted < @steps.size and matches(@steps[wanted], at) {
      wanted += 1
      at += 1
    } else {
      // The last `**` takes one more step.
      (after_stars, next) = retry else return false
      wanted = after_stars
      at = next
      retry = (after_stars, next + 1)
    }
  }

  true
}
