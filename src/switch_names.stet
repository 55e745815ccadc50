// Finds the names that a script declares for its switch, and checks the script under each.
part of walk

pub data Outcome { switch: Switch, findings: Findings }

// The chosen name comes first. Once a preview can change a file, no other name can be worse.
pub fn examine_each_name(script: Script, chosen: Switch) -> List<Outcome> {
  first = examine_chosen_name(script, chosen)
  named = copy first.switch
  var all: List<Outcome> = [first]
  for name in named.other_names {
    if all.any(each => not each.findings.preview.changes.is_empty()) { break }
    other = named.under_name(name)
    all.push(Outcome { switch: other, findings: examine(script, other) })
  }

  all
}

// It takes a walk to find the other names. If the preview has to go without them, it takes another.
fn examine_chosen_name(script: Script, chosen: Switch) -> Outcome {
  var surveys = Surveys(script, chosen)
  named = chosen.with_names(surveys.preview.declared_names() + surveys.real.declared_names())
  if named.absent_names() != chosen.absent_names() { surveys = Surveys(script, named) }
  Outcome { switch: named, findings: surveys.findings() }
}

// Every name that's declared for the switch, in order. Options that just store the same value in
// the same place are one option. That has to be sure if the preview is to go without them all.
fn Survey.declared_names(self) -> List<Text> {
  var names = List<Text>()
  for _, parser in @walker.notes.parsers {
    switches = parser.options.values().filter(option => @walker.has_checked_name(option))
    for _, option in parser.options {
      may_count = not @walker.switch.is_inverted or option.stores_known_value()
      if switches.any(own => own == option or (may_count and own.stores_same_as(option))) {
        names.extend(option.flags)
      }
    }
  }

  for (spot, _), _ in @walker.notes.unrecognized {
    names.append(declared_beside(@walker.switch.name, @script(), spot.site))
  }

  if @walker.switch.control is :flag { names.filter(name => name.starts_with("-")) } else { [] }
}

fn Option.stores_same_as(self, other: Option) -> Bool {
  @destination == other.destination
    and @given.atoms == other.given.atoms
    and not @given.atoms.has(:ordinary)
}

fn Option.stores_known_value(self) -> Bool {
  @given.only() is some(atom) and atom is not :ordinary | :unknown | :member(_, _)
}

// The texts of a call that declares the name on a parser that isn't followed, such as optparse's.
fn declared_beside(name: Str, script: Script, call: ExpressionId) -> List<Text> {
  :call(callee, passed) = script.expression(call).form else return []
  if script.expression(callee).form
      is not :attribute(_, "add_argument" | "add_option" | "option" | "Option") {
    return []
  }

  texts = passed.filter(argument => argument.passing is :by_position).filter_map(argument => {
    :text(text) = script.expression(argument.value).form else return none
    some(Text(text))
  })

  if texts.has(name) { texts } else { [] }
}
