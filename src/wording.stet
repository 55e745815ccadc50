// What a value would say if it were printed, which is how a message is matched with a change.
//
// A file's name isn't known until the script runs, so it's identified by its ingredients: the
// literal words and the library calls that it was made from. Its folder is left out.
import fnv

pub table Action | title: Str                              | words: Str {
  rename         | "renames or moves a file"               | "rename renames renamed renaming move moves moved moving mv"
  duplicate      | "copies a file"                         | "copy copies copied copying cp backup"
  delete         | "deletes a file or folder"              | "delete deletes deleted deleting remove removes removed removing unlink erase rm rmdir"
  make_folder    | "creates a folder"                      | "create creates created creating make making mkdir"
  write          | "writes a file"                         | "write writes writing wrote written save saves saved saving create creates created creating append appending update updating overwrite touch"
  link           | "creates a link"                        | "link links linked linking symlink hardlink ln"
  restamp        | "changes a file's times or permissions" | "set setting update updating change changing touch chmod chown timestamp mtime permissions"
}

pub type Cue =
  | announces(Action)
  | arrow
  | refusal  // it says that something is skipped or went wrong
  | spaces

const refusals = "skip skips skipped skipping cannot error failed ignoring already"

fn cues_by_word() -> Map<Text, List<Cue>> {
  var cues = Map<Text, List<Cue>>()
  for action in Action.all {
    for word in action.words.words() { cues.get_or_insert(word, []).push(:announces(action)) }
  }

  for word in refusals.words() { cues[word] = [:refusal] }
  cues
}

const word_cues: Map<Text, List<Cue>> = cues_by_word()
const separators = ascii_set(" \t\r\n/\\'\"`,:;()[]<>=|")

// The hashes of a name's ingredients, sorted. Since each counts once, a loop that keeps extending a
// name settles.
type Name = List<u64>

// Every `if` can double the names that a value may have. Past this many they're merged into one.
const max_names = 32

pub type Wording {
  names: Set<Name> = Set(),  // one for each way that the value may have been made
  is_merged: Bool = false,
  quoted: Set<Name> = Set(),  // the names that stand by themselves inside the text
  pub readonly cues: Set<Cue> = Set(),
}

pub type Piece = literal(Text) | field(Wording)

pub fn Wording.blank() -> Wording { Wording {} }

pub fn Wording.of(ingredient: Str) -> Wording {
  var wording = Wording {}
  wording.names.put([fnv.hash_64(ingredient)])
  wording
}

pub fn Wording.literal(text: Str) -> Wording { Wording.spliced([:literal(text)]) }

fn mixed(first: [u64], second: [u64]) -> Name {
  var name = (first + second).sorted()
  name.dedup()
  name
}

fn Wording.limit_names(edit self) {
  if @names.size > max_names { @is_merged = true }
  if not @is_merged or @names.size <= 1 { return }
  var all = Name()
  for name in @names { all = mixed(all, name) }
  @names = Set.of([all])
}

// Adds another way that the value may have been made.
pub fn Wording.include(edit self, other: Wording) {
  @names.add_all(other.names)
  @is_merged = @is_merged or other.is_merged
  @limit_names()
  @quote_inside(other)
}

fn Wording.quote_inside(edit self, other: Wording) {
  @quoted.add_all(other.quoted)
  @cues.add_all(other.cues)
}

// Notes that the text shows `other` by itself.
pub fn Wording.quote(edit self, other: Wording) {
  @quoted.add_all(other.names)
  @quote_inside(other)
}

// Adds the ingredients of `other` to the name.
pub fn Wording.mix(edit self, other: Wording) {
  if other.names.is_empty() { return }
  if @names.is_empty() { @names.put([]) }
  var names = Set<Name>()
  for mine in @names {
    for theirs in other.names { names.put(mixed(mine, theirs)) }
  }

  @names = names
  @is_merged = @is_merged or other.is_merged
  @limit_names()
}

// The result of an operation that makes something new, such as `.stem` or `.upper()`.
pub fn Wording.derived(self, operation: Str, keeps_cues: Bool = false) -> Wording {
  var result = Wording.of(operation)
  result.mix(self)
  if keeps_cues { result.cues = @cues }
  result
}

fn without_colors(text: Str) -> Text {
  var plain = ""
  for index, part in text.split_text("\x1b[").list() {
    plain.add(if index == 0 { part } else { part.cut('m').1 else part })
  }

  plain
}

// Reads a text from left to right.
type Splicer { whole: Wording = Wording {}, word: Wording = Wording {}, after_slash: Bool = false }

fn Splicer.end_word(edit self) { @whole.quote(replace(edit @word, Wording {})) }

fn Splicer.add(edit self, part: Wording) {
  if part.names.is_empty() { return }
  if replace(edit @after_slash, false) {
    @whole.names.clear()
    @whole.is_merged = false
  }

  @whole.mix(part)
  @word.mix(part)
}

fn Splicer.add_literal(edit self, literal: Str) {
  text = without_colors(literal).replace("→", " -> ").replace("…", "...")
  if text.contains("->") or text.contains("=>") { @whole.cues.put(:arrow) }
  var rest = text[..]
  loop {
    end = rest.find_in(separators) else rest.size
    word = without_punctuation(rest[..end])
    if not word.is_empty() { @add(Wording.of(word)) }
    if word_cues.get(word.lower_ascii()) is some(cues) { @whole.cues.extend(cues) }
    separator = rest.get(end) else return
    if rest[end..].starts_with("'t") and word.lower_ascii()[..] is "can" | "couldn" | "won" {
      @whole.cues.put(:refusal)
    }

    @end_word()
    if separator is '/' | '\\' { @after_slash = true }
    if separator.is_space() { @whole.cues.put(:spaces) }
    rest = rest[end + 1..]
  }
}

fn without_punctuation(word: Str) -> Str {
  var end = word.size
  while end > 0 and word[end - 1] is '.' | '!' | '?' | '-' { end -= 1 }
  word[..end]
}

// The wording of an f-string, or of texts that are added together.
pub fn Wording.spliced(pieces: [Piece]) -> Wording {
  var splicer = Splicer {}
  for piece in pieces {
    match piece {
      :literal(text) => {
        splicer.add_literal(text)

        // It may be the name of a file that has spaces in it.
        var alone = Splicer {}
        alone.add_literal(text)
        if alone.whole.cues.has(:spaces) { splicer.whole.quote(alone.whole) }
      }
      :field(field) => {
        // A phrase, such as a message's prefix, isn't part of the word beside it.
        is_phrase = field.cues.has(:spaces)
        if is_phrase { splicer.end_word() }
        splicer.add(field)
        splicer.whole.quote_inside(field)
        if is_phrase { splicer.end_word() }
      }
    }
  }

  splicer.end_word()
  splicer.whole
}

fn Wording.shows(self, name: Name) -> Bool { @quoted.has(name) or @names.has(name) }

// Whether the message shows at least one of the names that the file may have.
pub fn Wording.mentions(self, file: Wording) -> Bool { file.names.any(name => @shows(name)) }

// Whether each name that the file may have is shown by one of the messages.
pub fn Wording.is_covered_by(self, messages: [Wording]) -> Bool {
  @names.all(name => messages.any(message => message.shows(name)))
}

// An arrow by itself stands for a rename, a copy or a link, but not beside a word that says which.
pub fn Wording.announces(self, action: Action) -> Bool {
  if @cues.has(:refusal) { return false }
  if @cues.has(:announces(action)) { return true }
  has_verb = @cues.any(cue => cue is :announces(_))
  @cues.has(:arrow) and not has_verb and action is :rename | :duplicate | :link
}
