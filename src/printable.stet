// The only kind of text that the report can hold.
import ./redact { Redactor }
import ./source

// It's made by a string literal, which can't interpolate a Text or a Str, or by `quote`. So code
// that would print text from the files without redacting it doesn't compile.
pub type Printable { pub readonly text: Text }

// What may go between a literal's braces.
pub trait Hole reads { printed(self) -> Text }

pub Printable is Hole {
  fn printed(self) -> Text { @text }
}

pub Literal is Hole {
  fn printed(self) -> Text { "{self}" }
}

pub Int is Hole {
  fn printed(self) -> Text { "{self}" }
}

pub source.Line is Hole {
  fn printed(self) -> Text { @label() }
}

pub Printable is FromLiteral<any record of Hole> {
  fn plan(pieces: [Str], _known: [()?]) -> [Str] fails Refused { pieces }

  fn fill(plan: [Str], ..holes: Holes) -> Printable {
    var text = plan[0].text()
    for part in Holes {
      text.add(holes[part].printed())
      text.add(plan[part.index + 1])
    }

    Printable { text }
  }
}

pub fn quote(text: Str, redactor: Redactor) -> Printable { Printable { text: redactor.show(text) } }

pub fn Printable.add(edit self, more: Printable) { @text.add(more.text) }

pub fn join(items: [Printable], separator: Literal) -> Printable {
  Printable { text: items.map(item => item.text).join(separator) }
}

pub fn counted(count: Int, noun: Literal) -> Printable { Printable { text: count.with_noun(noun) } }
