// Splits the templates of Python's % operator and str.format into their texts and their fields.

// Which of Python's functions turns a value into text.
pub table Conversion {
  str
  repr
  format
}

pub type Part =
  | literal(Text)
  | position(Size)
  | keyword(Text)
  // The rest apply to the field before them, as in {0.parent}, {0!r} and {0:%Y}.
  | attribute(Text)
  | converted(Conversion)
  | date_format(Text)

pub fn is_date_format(spec: Str) -> Bool { spec.trim_suffix("%").has('%') }

const percent_options = ascii_set("#0123456789-+ .*hlL")
const field_name_ends = ascii_set(".[!:")

fn conversion_for(letter: u8) -> Conversion {
  if letter is 'r' | 'a' { :repr } else { :str }
}

pub fn percent_parts(template: Str) -> List<Part> {
  var parts = List<Part>(), rest = template, position: Size = 0
  while rest.cut('%') is (before, some(after)) {
    parts.push(:literal(before))
    rest = after
    if after.strip_prefix("%") is some(later) {
      parts.push(:literal("%"))
      rest = later
      continue
    }

    if after.strip_prefix("(")?.cut(')') is some((name, some(later))) {
      parts.push(:keyword(name))
      rest = later
    } else {
      parts.push(:position(position))
      position += 1
    }

    rest = rest[rest.skip(0, percent_options)..]
    if rest.get(0) is some(letter) and letter.is_letter() {
      parts.push(:converted(conversion_for(letter)))
      rest = rest[1..]
    }
  }

  parts + [:literal(rest)]
}

pub fn brace_parts(template: Str) -> List<Part> {
  var parts = List<Part>(), position: Size = 0
  unescaped = template.replace("\{\{", " ")
  var rest = unescaped[..]
  while rest.cut('{') is (before, some(after)) and after.cut('}') is (field, some(later)) {
    parts.push(:literal(before))
    name = field[..field.find_in(field_name_ends) else field.size]
    if name.is_empty() {
      parts.push(:position(position))
      position += 1
    } else if name.to_int() is some(number) and Size.of(number) is some(index) {
      parts.push(:position(index))
    } else {
      parts.push(:keyword(name))
    }

    (access, spec) = field[name.size..].cut(':')
    (attributes, conversion) = access.cut('!')
    for attribute in attributes.split('.').list()[1..] { parts.push(:attribute(attribute)) }
    if conversion?.get(0) is some(letter) { parts.push(:converted(conversion_for(letter))) }
    if spec is some(format) and is_date_format(format) { parts.push(:date_format(format)) }
    rest = later
  }

  parts + [:literal(rest)]
}

expect percent_parts("%-9s 5%% %(new)r%d!") == [
  :literal(""),
  :position(0),
  :converted(:str),
  :literal(" 5"),
  :literal("%"),
  :literal(" "),
  :keyword("new"),
  :converted(:repr),
  :literal(""),
  :position(1),
  :converted(:str),
  :literal("!"),
]

expect brace_parts("\{} to \{1:>9}\{new!r}.") == [
  :literal(""),
  :position(0),
  :literal(" to "),
  :position(1),
  :literal(""),
  :keyword("new"),
  :converted(:repr),
  :literal("."),
]

test "any template is split without a panic" (template: Text) {
  expect percent_parts(template).size > 0 and brace_parts(template).size > 0
}
