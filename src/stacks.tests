// Builds two environments for a test, from YAML in which each `;` is a line break.
import ./environment { Environment }
import ./pairing { Pairing }
import ./resolve
import ./side { Both, both }
import ./yaml

pub fn lines(text: Str) -> Text { text.replace(";", "\n") }

// The files are named base, staging and production.
pub fn paired(base: Str, staging: Str, production: Str) -> Pairing {
  texts = Both { staging, production }
  Pairing(both(side => {
    var settings = Environment()
    settings.apply("base", yaml.read("base", lines(base)))
    settings.apply(side.name, yaml.read(side.name, lines(texts.on(side))))
    resolve.resolve(settings)
  }))
}
