// Splits the templates of Python's % operator and str.format into their texts and their fields.
import ./wording { Piece, Wording }

// Which of Python's functions turns a value into text.
pub table Conversion {
  str
  repr
  format
}

pub type Part =
  | literal(Text)
  | given(Wording)  // a piece that the template was made from
  | position(Size)
  | keyword(Text)
  // The rest apply to the field before them, as in {0.parent}, {0!r} and {0:%Y}.
  | attribute(Text)
  | converted(Conversion)
  | spec(Text)

// A run of dots or spaces lines a message up, but one of zeros is part of a name.
pub fn is_filler(text: Str) -> Bool {
  not text.bytes.any(byte => byte.is_letter() or byte.is_digit())
}

const alignments = ascii_set("<>^")

// What a format's spec does to the text, in one spelling. Returns none if it only lines it up.
pub fn restyling(spec: Str) -> Str? {
  if spec.has('%') { return spec }
  style = spec.trim_suffix("d").trim_suffix("s")
  var width = style
  if style.find_in(alignments) is some(at) and is_filler(style[..at]) { width = style[at + 1..] }
  is_padding = width.bytes.all(byte => byte.is_digit()) and not width.starts_with("0")
  if is_padding { none } else { style }
}

const percent_options = ascii_set("#0123456789-+ .*hlL")
const field_name_ends = ascii_set(".[!:")

fn conversion_for(letter: u8) -> Conversion {
  if letter is 'r' | 'a' { :repr } else { :str }
}

pub table Style {
  percent
  braces
}

// Fields are numbered through the whole template, whose other pieces are taken to have none.
pub fn split(template: [Piece], style: Style) -> List<Part> {
  var all = List<Part>(), position: Size = 0
  for piece in template {
    all.append(match (piece, style) {
      (:field(wording), _) => [:given(wording)]
      (:literal(text), :percent) => percent_parts(text, edit position)
      (:literal(text), :braces) => brace_parts(text, edit position)
    })
  }

  all
}

fn percent_parts(template: Str, edit position: Size) -> List<Part> {
  var parts = List<Part>(), rest = template
  while rest.cut('%') is (before, some(after)) {
    parts.push(:literal(before))
    rest = after
    if after.strip_prefix("%") is some(later) {
      parts.push(:literal("%"))
      rest = later
      continue
    }

    if after.strip_prefix("(")?.cut(')') is some((name, some(later))) {
      parts.push(:keyword(name))
      rest = later
    } else {
      parts.push(:position(position))
      position += 1
    }

    end = rest.skip(0, percent_options)
    options = rest[..end].trim_prefix("-")
    rest = rest[end..]
    if rest.get(0) is some(letter) and letter.is_letter() {
      parts.push(:converted(conversion_for(letter)))
      spec: Text = if letter is 'r' | 'a' | 'i' { options } else { options + rest[..1] }
      if restyling(spec) is not none { parts.push(:spec(spec)) }
      rest = rest[1..]
    }
  }

  parts + [:literal(rest)]
}

fn brace_parts(template: Str, edit position: Size) -> List<Part> {
  var parts = List<Part>()
  unescaped = template.replace("\{\{", " ")
  var rest = unescaped[..]
  while rest.cut('{') is (before, some(after)) and after.cut('}') is (field, some(later)) {
    parts.push(:literal(before))
    name = field[..field.find_in(field_name_ends) else field.size]
    if name.is_empty() {
      parts.push(:position(position))
      position += 1
    } else if name.to_int() is some(number) and Size.of(number) is some(index) {
      parts.push(:position(index))
    } else {
      parts.push(:keyword(name))
    }

    (access, spec) = field[name.size..].cut(':')
    (attributes, conversion) = access.cut('!')
    for attribute in attributes.split('.').list()[1..] { parts.push(:attribute(attribute)) }
    if conversion?.get(0) is some(letter) { parts.push(:converted(conversion_for(letter))) }
    if spec is some(format) and restyling(format) is not none { parts.push(:spec(format)) }
    rest = later
  }

  parts + [:literal(rest)]
}

expect split([:literal("%-9s 5%% %(new)r%d!")], :percent) == [
  :literal(""),
  :position(0),
  :converted(:str),
  :literal(" 5"),
  :literal("%"),
  :literal(" "),
  :keyword("new"),
  :converted(:repr),
  :literal(""),
  :position(1),
  :converted(:str),
  :literal("!"),
]

expect split([:literal("\{} to \{1:>9}\{new!r}.")], :braces) == [
  :literal(""),
  :position(0),
  :literal(" to "),
  :position(1),
  :literal(""),
  :keyword("new"),
  :converted(:repr),
  :literal("."),
]

test "any template is split without a panic" (template: Text) {
  expect split([:literal(template)], each(Style.all)).size > 0
}
