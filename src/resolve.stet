// Replaces each reference with the value that it names, once all the files have been laid down.
import ./document { Scalar }
import ./environment { Environment, Id, Setting, Written }
import ./path
import ./source { Line }
import ./template { Part }
import ./value { Value }

pub data Resolved {
  value: Value,
  line: Line,
  written: Text,
  uses: Map<Text, Id>,  // what its references looked up, by path, including what was unset
  is_complete: Bool,    // false if a reference named no value, and was left as it was written
}

// What a setting could have been: a value that was overridden, a reference that isn't supported, or
// a fallback that some reference gives it, whether or not that was used.
pub data Alternative { setting: Id, written: Scalar, text: Text, uses: List<Id>, is_fallback: Bool }

// `resolved` has an item for each setting, which is none if the setting has no value.
pub data Resolution {
  environment: Environment,
  resolved: List<Resolved?>,
  alternatives: List<Alternative> = [],
}

pub fn Resolution.setting(self, id: Id) -> read Setting { @environment.settings[id] }

// A part of a value, once its references have been looked up.
type Term = text(Text) | link(Link) | unsupported(written: Text, inside: List<Term>)

data Link { target: Id, path: Text, fallback: Fallback?, written: Text }
data Fallback { terms: List<Term>, replaces_empty: Bool, written: Text }

fn look_up(parts: [Part], edit environment: Environment, line: Line) -> List<Term> {
  parts.map(part => match part {
    :text(text) => Term.text(text)
    :unsupported(written, inside) => :unsupported(written, look_up(inside, edit environment, line))
    :reference(reference) => :link(Link {
      target: environment.locate(reference.steps, line),
      path: path.format(reference.steps),
      fallback: reference.fallback.map(fallback => Fallback {
        terms: look_up(fallback.parts, edit environment, line),
        replaces_empty: fallback.replaces_empty,
        written: fallback.written,
      }),
      written: reference.written,
    })
  })
}

fn terms_of(written: Written, edit environment: Environment) -> List<Term> {
  look_up(template.parse(written.scalar.text), edit environment, written.line)
}

// The terms of a setting's value, and of each value that it overrode.
data Formulas { current: List<Term>, overridden: List<(Scalar, List<Term>)> }

// Looking up a setting that's unset adds it to the tree, so the list grows as this goes.
fn look_up_all(edit environment: Environment) -> List<Formulas> {
  var all = List<Formulas>()
  while all.size < environment.settings.size {
    current = copy environment.settings[all.size].written
    overridden = copy environment.settings[all.size].overridden
    all.push(Formulas {
      current: current.map(written => terms_of(written, edit environment)) else [],
      overridden: overridden.map(each => (copy each.scalar, terms_of(each, edit environment))),
    })
  }

  all
}

// A value that's being put together. It's only right once `needs` is empty.
data Draft {
  is_quoted: Bool,
  parts: List<Value> = [],
  uses: Map<Text, Id> = Map(),
  is_complete: Bool = true,
  needs: List<Id> = [],  // the settings that have to be resolved first
}

fn Draft.add_unresolved(edit self, written: Str) {
  @parts.push(Value(written, @is_quoted))
  @is_complete = false
}

// Whether a fallback is used depends on its target's resolved value, which may be empty only
// because of its own references.
fn Draft.add_link(edit self, link: Link, so_far: Resolution) {
  @uses[link.path] = link.target
  target = so_far.setting(link.target)
  if target.written is not none {
    found = so_far.resolved[link.target] else return @needs.push(link.target)
    if not (found.value.text.is_empty() and link.fallback?.replaces_empty == true) {
      return @parts.push(found.value)
    }
  } else if target.added_at is not none {
    return @add_unresolved(link.written)  // It names a whole section or list.
  }

  fallback = link.fallback else return @add_unresolved(link.written)
  @add_terms(fallback.terms, so_far)
}

fn Draft.add_terms(edit self, terms: [Term], so_far: Resolution) {
  for term in terms {
    match term {
      :text(text) => @parts.push(Value(text, @is_quoted))
      :link(link) => @add_link(link, so_far)
      :unsupported(written, _) => @add_unresolved(written)
    }
  }
}

// Each of `waiting` needs the next, and the last needs `start`, which is one of them.
fn cycle_problem(environment: Environment, waiting: [Id], start: Id) -> source.Problem {
  cycle = waiting[waiting.find(start) else panic("it's waiting")..]
  lines = cycle.filter_map(id => environment.settings[id].written?.line)
  labels = (lines + [lines[0]]).map(line => line.label())
  source.Problem { line: lines[0], message: "references form a cycle: {labels.join(" -> ")}" }
}

// Resolves a setting and all that it needs. A chain of references may be too long to recurse over.
fn Resolution.settle(edit self, start: Id, formulas: [Formulas]) {
  var pending: List<Id> = [start], waiting = Set<Id>()
  while pending.pop() is some(id) {
    if @resolved[id] is not none { continue }
    written = @environment.settings[id].written else continue
    var draft = Draft { is_quoted: written.scalar.is_quoted }
    draft.add_terms(formulas[id].current, self)
    if draft.needs.is_empty() {
      _ = waiting.swap_remove(id)
      @resolved[id] = Resolved {
        value: value.join(draft.parts),
        line: written.line,
        written: written.scalar.text,
        uses: take draft.uses,
        is_complete: draft.is_complete,
      }
    } else {
      waiting.add(id)
      if draft.needs.first_where(need => waiting.has(need)) is some(need) {
        fail cycle_problem(@environment, waiting.keys(), need)
      }

      pending.push(id)
      pending += draft.needs.reversed()
    }
  }
}

fn Resolution.add_alternative(
  self,
  edit all: List<Alternative>,
  setting: Id,
  take written: Scalar,
  terms: [Term],
  is_fallback: Bool = false,
) {
  var draft = Draft { is_quoted: false }
  draft.add_terms(terms, self)
  text = draft.parts.map(part => part.text).join("")
  @add_alternatives_in(edit all, setting, written, terms)
  all.push(Alternative { setting, written, text, uses: draft.uses.values(), is_fallback })
}

// `terms` are those of `whole`, which is written for the setting `owner`.
fn Resolution.add_alternatives_in(
  self,
  edit all: List<Alternative>,
  owner: Id,
  whole: Scalar,
  terms: [Term],
) {
  for term in terms {
    match term {
      :text(_) => {}
      :link(link) => if link.fallback is some(fallback) {
        written = whole.piece(fallback.written)
        @add_alternative(edit all, link.target, written, fallback.terms, is_fallback: true)
      }
      :unsupported(text, inside) => @add_alternative(edit all, owner, whole.piece(text), inside)
    }
  }
}

// Every setting has been settled.
fn Resolution.find_alternatives(self, formulas: [Formulas]) -> List<Alternative> {
  var all = List<Alternative>()
  for id, each in formulas {
    if @setting(id).written is some(own) {
      @add_alternatives_in(edit all, id, own.scalar, each.current)
    }

    for (scalar, terms) in each.overridden { @add_alternative(edit all, id, scalar, terms) }
  }

  all
}

// Fails if a value depends on itself.
pub fn resolve(take environment: Environment) -> Resolution {
  formulas = look_up_all(edit environment)
  var resolution = Resolution { environment, resolved: List.filled(formulas.size, none) }
  for id in 0..formulas.size { resolution.settle(id, formulas) }
  resolution.alternatives = resolution.find_alternatives(formulas)
  resolution
}
