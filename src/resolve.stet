// Replaces each reference with the value that it names, once all the files have been laid down.
import graph { Graph }
import ./environment { Environment, Id, Setting }
import ./path
import ./source { Line }
import ./template { Part }
import ./value { Value }

pub data Resolved {
  value: Value,
  line: Line,
  written: Text,
  uses: Map<Text, Id>,  // what its references looked up, by path, including what was unset
  fallbacks: List<(Id, Text)>,  // the text that stood in for each of those that had no value
  is_complete: Bool,  // false if a reference named no value, and was left as it was written
}

// `resolved` has an item for each setting, which is none if the setting has no value.
pub data Resolution { environment: Environment, resolved: List<Resolved?> }

pub fn Resolution.setting(self, id: Id) -> read Setting { @environment.settings[id] }

// A part of a value, once its reference has been looked up.
type Term = text(Text) | link(Id)

// The terms `from..to` stand in for `target`.
data StandIn { target: Id, from: Size, to: Size }

data Plan {
  terms: List<Term> = [],
  uses: Map<Text, Id> = Map(),
  stand_ins: List<StandIn> = [],
  is_complete: Bool = true,
}

fn Plan.add_unresolved(edit self, written: Str) {
  @terms.push(:text(written))
  @is_complete = false
}

fn Plan.add_reference(
  edit self,
  reference: template.Reference,
  edit environment: Environment,
  line: Line,
) {
  id = environment.locate(reference.steps, line)
  @uses[path.format(reference.steps)] = id
  target = environment.settings[id]
  if target.written is some(written) {
    if not (written.scalar.text.is_empty() and reference.fallback?.replaces_empty == true) {
      return @terms.push(:link(id))
    }
  } else if target.added_at is not none {
    return @add_unresolved(reference.written)  // It names a whole section or list.
  }

  fallback = reference.fallback else return @add_unresolved(reference.written)
  from = @terms.size
  @add_parts(fallback.parts, edit environment, line)
  @stand_ins.push(StandIn { target: id, from, to: @terms.size })
}

fn Plan.add_parts(edit self, parts: [Part], edit environment: Environment, line: Line) {
  for part in parts {
    match part {
      :text(text) => @terms.push(:text(text))
      :reference(reference) => @add_reference(reference, edit environment, line)
      :malformed(text) => @add_unresolved(text)
    }
  }
}

fn Plan.links(self) -> List<Int> {
  @terms.filter_map(term => if term is :link(id) { some(Int(id)) } else { none })
}

// Looking up a setting that's unset adds it to the tree, so the list grows as this goes.
fn plan_all(edit environment: Environment) -> List<Plan> {
  var plans = List<Plan>()
  while plans.size < environment.settings.size {
    var plan = Plan {}
    if copy environment.settings[plans.size].written is some(written) {
      plan.add_parts(template.parse(written.scalar.text), edit environment, written.line)
    }

    plans.push(plan)
  }

  plans
}

fn cycle_problem(environment: Environment, cycle: graph.Cycle) -> source.Problem {
  lines = cycle.nodes.filter_map(id => environment.settings[id].written?.line)
  labels = (lines + [lines[0]]).map(line => line.label())
  source.Problem { line: lines[0], message: "references form a cycle: {labels.join(" -> ")}" }
}

// Fails if a value depends on itself.
pub fn resolve(take environment: Environment) -> Resolution {
  plans = plan_all(edit environment)
  order = Graph.of_lists(plans.map(plan => plan.links())).reverse_toposort() catch cycle {
    fail cycle_problem(environment, cycle)
  }

  var resolved = List<Resolved?>.filled(plans.size, none)
  for id in order {
    written = environment.settings[id].written else continue
    plan = plans[id]
    parts = plan.terms.map(term => match term {
      :text(text) => Value(text, written.scalar.is_quoted)
      :link(target) => (resolved[target] else panic("a target comes before its users")).value
    })

    resolved[id] = Resolved {
      value: value.join(parts),
      line: written.line,
      written: written.scalar.text,
      uses: plan.uses,
      fallbacks: plan.stand_ins.map(
        each => (each.target, value.join(parts[each.from..each.to]).text)
      ),
      is_complete: plan.is_complete,
    }
  }

  Resolution { environment, resolved }
}
