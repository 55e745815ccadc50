// Finds what turns a script's preview on.
import ./syntax { ExpressionId, Script }

pub type Control =
  | flag                    // an option on the command line
  | constant(ExpressionId)  // the True or False in a line such as `DRY_RUN = True`

// With `is_inverted`, the script previews unless the option is given, as with --apply.
pub data Switch {
  name: Text,  // the one that's checked
  control: Control,
  is_inverted: Bool,
  other_names: List<Text> = [],  // in the order that they're declared
}

pub fn Switch.with_names(self, names: [Text]) -> Switch {
  Switch { ..self, other_names: Set.of(names).into_list().filter(name => name != @name) }
}

pub fn Switch.under_name(self, name: Str) -> Switch {
  Switch { ..self, name }.with_names([@name] + @other_names)
}

// While the switch isn't set, none of these is on the command line. A preview has none of the names
// of an option such as --apply, but a real run without --dry-run may still have its -n.
pub fn Switch.absent_names(self) -> List<Text> {
  if @is_inverted { [@name] + @other_names } else { [@name] }
}

pub type Mode = preview | real

pub fn Switch.is_set(self, mode: Mode) -> Bool { (mode is :preview) != @is_inverted }

// If a script has several of these, the first is the one that's checked.
const preview_names = """
  --dry-run --dry_run --dryrun --preview --simulate --pretend --no-act --noop --no-op --what-if --dry
  DRY_RUN DRYRUN PREVIEW SIMULATE dry_run
  """
const inverted_names = "--apply --execute --commit --no-dry-run --for-real --do-it"

// A name that doesn't start with a dash is a constant at the top level of the script.
pub fn named(script: Script, name: Str, is_inverted: Bool) -> Switch? {
  if name.starts_with("-") {
    is_mentioned = script.expressions.any(each => each.form is :text(text) and text == name)
    return if is_mentioned { Switch { name, control: :flag, is_inverted } } else { none }
  }

  for id in script.scopes[script.top].body {
    :assign([target], value) = script.statements[id].step else continue
    if script.expression(target).form is :variable(variable)
        and variable == name
        and script.expression(value).form is :bool(_) {
      return Switch { name, control: :constant(value), is_inverted }
    }
  }

  none
}

pub fn guess(script: Script) -> Switch? {
  // A constant comes last, since it's often just the default for an option.
  for is_flag in [true, false] {
    for (names, is_inverted) in [(preview_names, false), (inverted_names, true)] {
      for name in names.words() {
        if name.starts_with("-") != is_flag { continue }
        if named(script, name, is_inverted) is some(found) { return found }
      }
    }
  }

  none
}

// Why a constant can't be checked.
pub type Refusal =
  | set_twice(lines: List<Size>)  // to True or False, at the top level
  | beside_option                 // the script has a -n, which may be its real switch
  | reassigned

// With `is_named`, the user has said that this is the switch.
pub fn Switch.refusal(self, script: Script, is_named: Bool) -> Refusal? {
  if @control is :flag { return none }
  lines = lines_setting(script, @name)
  if lines.size > 1 { return :set_twice(lines) }
  if is_named { return none }
  if named(script, "-n", is_inverted: false) is not none { return :beside_option }
  if count_assignments(script, @name) > 1 { :reassigned } else { none }
}

// The line of each top-level statement that sets the name to True or False.
fn lines_setting(script: Script, name: Str) -> List<Size> {
  script.scopes[script.top].body.filter_map(id => {
    statement = script.statements[id]
    :assign(targets, value) = statement.step else return none
    is_setting = targets.any(target => sets_to_bool(script, target, value, name))
    if is_setting { some(statement.line) } else { none }
  })
}

fn sets_to_bool(script: Script, target: ExpressionId, value: ExpressionId, name: Str) -> Bool {
  match (script.expression(target).form, script.expression(value).form) {
    (:variable(variable), :bool(_)) => variable == name
    (:tuple(targets), :tuple(values) | :list(values)) if targets.size == values.size => {
      for index, inner in targets {
        if sets_to_bool(script, inner, values[index], name) { return true }
      }

      false
    }
    else => false
  }
}

// Those in a function count too, since one that lacks its `global` is just the mistake to catch.
fn count_assignments(script: Script, name: Str) -> Int {
  statements = script.statements.count(statement => match statement.step {
    :assign(targets, _) => targets.any(target => binds(script, target, name))
    :for_each(target, _, _, _) | :manage(_, some(target), _) => binds(script, target, name)
    else => false
  })

  statements + script.expressions.count(each => each.form is :named(bound, _) and bound == name)
}

fn binds(script: Script, target: ExpressionId, name: Str) -> Bool {
  match script.expression(target).form {
    :variable(variable) => variable == name
    :tuple(targets) => targets.any(inner => binds(script, inner, name))
    :starred(inner) => binds(script, inner, name)
    else => false
  }
}
