// Builds two environments for a test, from YAML in which each `;` is a line break.
import ./expectations
import ./layering { Stack }
import ./list_rules { ListRules }
import ./pairing { Pairing }
import ./resolve
import ./side { Both, both }
import ./yaml

pub fn lines(text: Str) -> Text { text.replace(";", "\n") }

// The files are named base, staging and production.
pub fn paired(base: Str, staging: Str, production: Str, rules_text: Str = "") -> Pairing {
  rules = expectations.parse("rules", lines(rules_text))
  texts = Both { staging, production }
  sides = both(side => {
    var settings = Stack(rules: ListRules(rules))
    settings.apply("base", yaml.read("base", lines(base)))
    settings.apply(side.name, yaml.read(side.name, lines(texts.on(side))))
    resolve.resolve(settings.into_environment())
  })

  Pairing(sides, rules)
}
