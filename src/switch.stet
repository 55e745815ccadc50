// Finds what turns a script's preview on.
import ./syntax { ExpressionId, Script }

pub type Control =
  | flag                    // an option on the command line
  | constant(ExpressionId)  // the True or False in a line such as `DRY_RUN = True`

// With `is_inverted`, the script previews unless the option is given, as with --apply.
pub data Switch { name: Text, control: Control, is_inverted: Bool }

pub type Mode = preview | real

pub fn Switch.is_set(self, mode: Mode) -> Bool { (mode is :preview) != @is_inverted }

// If a script has several of these, the first is the one that's checked.
const preview_names = """
  --dry-run --dry_run --dryrun --preview --simulate --pretend --no-act --noop --no-op --what-if --dry
  DRY_RUN DRYRUN PREVIEW SIMULATE dry_run
  """
const inverted_names = "--apply --execute --commit --no-dry-run --for-real --do-it"

// A name that doesn't start with a dash is a constant at the top level of the script.
pub fn named(script: Script, name: Str, is_inverted: Bool) -> Switch? {
  if name.starts_with("-") {
    is_mentioned = script.expressions.any(each => each.form is :text(text) and text == name)
    return if is_mentioned { Switch { name, control: :flag, is_inverted } } else { none }
  }

  for id in script.scopes[script.top].body {
    :assign([target], value) = script.statements[id].step else continue
    if script.expression(target).form is :variable(variable)
        and variable == name
        and script.expression(value).form is :bool(_) {
      return Switch { name, control: :constant(value), is_inverted }
    }
  }

  none
}

pub fn guess(script: Script) -> Switch? {
  // A constant comes last, since it's often just the default for an option.
  for is_flag in [true, false] {
    for (names, is_inverted) in [(preview_names, false), (inverted_names, true)] {
      for name in names.words() {
        if name.starts_with("-") != is_flag { continue }
        if named(script, name, is_inverted) is some(found) { return found }
      }
    }
  }

  none
}
