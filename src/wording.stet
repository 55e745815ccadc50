// What a value would say if it were printed, which is how a message is matched with a change.
import ./file_path { FilePath }
import ./path_set { PathSet }

pub table Action | title: Str                              | words: Str {
  rename         | "renames or moves a file"               | "rename renames renamed renaming move moves moved moving mv"
  duplicate      | "copies a file"                         | "copy copies copied copying cp backup"
  delete         | "deletes a file or folder"              | "delete deletes deleted deleting remove removes removed removing unlink erase rm rmdir"
  make_folder    | "creates a folder"                      | "create creates created creating make making mkdir"
  write          | "writes a file"                         | "write writes writing wrote written save saves saved saving create creates created creating append appending update updating overwrite touch"
  link           | "creates a link"                        | "link links linked linking symlink hardlink ln"
  restamp        | "changes a file's times or permissions" | "set setting update updating change changing touch chmod chown timestamp mtime permissions"
}

pub type Cue =
  | announces(Action)
  | arrow
  | refusal  // it says that something is skipped or went wrong
  | spaces

const refusals = "skip skips skipped skipping cannot error failed ignoring already"

fn cues_by_word() -> Map<Text, List<Cue>> {
  var cues = Map<Text, List<Cue>>()
  for action in Action.all {
    for word in action.words.words() { cues.get_or_insert(word, []).push(:announces(action)) }
  }

  for word in refusals.words() { cues[word] = [:refusal] }
  cues
}

const word_cues: Map<Text, List<Cue>> = cues_by_word()
const separators = ascii_set(" \t\r\n/\\'\"`,:;()[]<>=|")

// What stands between two spaces or other separators, apart from slashes. A phrase is a whole text
// that has separators, and which may or may not be a path.
pub data Word { paths: PathSet, is_phrase: Bool = false }

// Words that come one after another.
type Run = Frozen<List<Word>>

// A text that's longer isn't taken apart again when it's put into another, so doubling it is cheap.
const max_words = 64

pub type Wording {
  pub readonly paths: PathSet = PathSet.blank(),  // the whole text, read as a path
  words: List<Word> = [],  // if it has several, and they're the same every way
  quoted: Map<u64, Run> = Map(),  // other runs that it may have, by their hashes
  pub readonly cues: Set<Cue> = Set(),
  // How it may have been put together, if it has a % or a { and so may be filled in later.
  pub readonly templates: List<List<Piece>> = [],
}

// A loop may go on making new templates, or longer ones. Leaving one out only loses a match.
const max_templates = 4
const max_template_pieces = 32

pub type Piece = literal(Text) | field(Wording)

pub fn Wording.blank() -> Wording { Wording {} }
pub fn Wording.from(take paths: PathSet) -> Wording { Wording { paths } }
pub fn Wording.path(take path: FilePath) -> Wording { Wording { paths: PathSet.of(path) } }
pub fn Wording.of(ingredient: Str) -> Wording { Wording.path(FilePath.named(ingredient)) }
pub fn Wording.typed(source: Str) -> Wording { Wording.path(FilePath.typed(source)) }

pub fn Wording.one_by_one(self) -> Wording { Wording { ..self, paths: @paths.one_by_one() } }

// Adds another way that the value may have been made.
pub fn Wording.include(edit self, other: Wording) {
  if @paths.is_blank() {
    @words = other.words
  } else if not other.paths.is_blank() and @words != other.words {
    @quote_words(replace(edit @words, []))
    @quote_words(other.words)
  }

  @paths.include(other.paths)
  @quote_inside(other)
  @cues.add_all(other.cues)
  for template in other.templates {
    if @templates.size < max_templates { @templates.push_unique(template) }
  }
}

fn Wording.quote_words(edit self, words: [Word]) {
  if words.is_empty() { return }
  var hash: u64 = 0
  for word in words {
    hash = word.paths.hash(file_path.stirred(hash, if word.is_phrase { 1 } else { 0 }))
  }

  _ = @quoted.get_or_insert_by(hash, () => Frozen.of(copy words))
}

fn Wording.quote_inside(edit self, other: Wording) {
  for hash, run in other.quoted {
    if not @quoted.has(hash) { @quoted[hash] = run }
  }
}

fn Wording.as_word(self) -> Word {
  Word { paths: @paths, is_phrase: not @words.is_empty() or not @quoted.is_empty() }
}

// Notes that the text shows `other` by itself.
pub fn Wording.quote(edit self, other: Wording) {
  @quote_inside(other)
  @quote_words(other.words)
  if not other.paths.is_blank() { @quote_words([other.as_word()]) }
  @cues.add_all(other.cues)
}

// Every run of words that the text may show.
pub fn Wording.runs(self) -> List<List<Word>> {
  var all = Wording {}
  all.quote(self)
  all.quoted.map((_, run) => copy run.value)
}

// The result of an operation that makes something new from this and the others, such as `.upper()`.
pub fn Wording.derived(
  self,
  operation: Str,
  others: [Wording] = [],
  keeps_cues: Bool = false,
) -> Wording {
  var paths = PathSet.of(FilePath.named(operation)).mixed_with(@paths)
  for other in others { paths = paths.mixed_with(other.paths) }
  Wording { paths, cues: if keeps_cues { @cues } else { Set() } }
}

fn without_colors(text: Str) -> Text {
  var plain = ""
  for index, part in text.split_text("\x1b[").list() {
    plain.add(if index == 0 { part } else { part.cut('m').1 else part })
  }

  plain
}

fn without_punctuation(word: Str) -> Str {
  if word.ends_with("??") { return word }  // It's a pattern, such as 20??.
  var end = word.size
  while end > 0 and word[end - 1] is '.' | '!' | '?' | '-' { end -= 1 }
  word[..end]
}

fn no_text() -> PathSet { PathSet.of(FilePath.of(:empty)) }

// In a path, any separator other than a slash is part of a name.
pub fn gap() -> PathSet { PathSet.of(FilePath.named(" ")) }

// Reads a text from left to right.
type Splicer {
  whole: Wording = Wording { paths: no_text() },
  word: Word = Word { paths: no_text() },
}

fn Splicer.end_word(edit self) {
  @whole.words.push(replace(edit @word, Word { paths: no_text() }))
}

fn Splicer.extend_word(edit self, more: Word) {
  @word.paths.append(more.paths)
  if more.is_phrase { @word.is_phrase = true }
}

fn Splicer.add_path(edit self, take path: FilePath) {
  paths = PathSet.of(path)
  @whole.paths.append(paths)
  @extend_word(Word { paths })
}

// Words with slashes between them are a path, as in "backup/failed.jpg", unless they're all cues,
// as in "rename/move".
fn Splicer.note_cues(edit self, chain: [Str]) {
  var found = List<Cue>()
  for word in chain { found.extend(word_cues.get(word.lower_ascii()) else return) }
  @whole.cues.extend(found)
}

fn Splicer.finish(take self) -> Wording {
  if not @whole.words.is_empty() { @end_word() }
  if @whole.words.size > max_words { @whole.quote_words(replace(edit @whole.words, [])) }
  take @whole
}

pub fn Wording.literal(literal: Str) -> Wording {
  var splicer = Splicer {}
  text = without_colors(literal).replace("→", " -> ").replace("…", "...")
  if text.contains("->") or text.contains("=>") { splicer.whole.cues.put(:arrow) }
  if literal.has('%') or literal.has('{') { splicer.whole.templates.push([:literal(literal)]) }
  var rest = text[..], is_after_mark = false, chain = List<Str>()
  loop {
    end = rest.find_in(separators) else rest.size
    word = without_punctuation(rest[..end])
    match rest[..end] {
      "." if rest.starts_with("./") and not is_after_mark =>
        splicer.add_path(FilePath { parts: [:here, :empty] })
      "." if not is_after_mark => splicer.add_path(FilePath.of(:here))
      ".." => splicer.add_path(FilePath.of(:up))
      else => if not word.is_empty() { splicer.add_path(FilePath.named(word)) }
    }

    chain.push(word)
    if rest.get(end) is not some('/' | '\\') { splicer.note_cues(replace(edit chain, [])) }
    separator = rest.get(end) else return splicer.finish()
    if rest[end..].starts_with("'t") and word.lower_ascii()[..] is "can" | "couldn" | "won" {
      splicer.whole.cues.put(:refusal)
    }

    if separator is '/' | '\\' {
      splicer.add_path(FilePath.slash())
    } else {
      splicer.end_word()
      splicer.whole.paths.append(gap())
    }

    if separator.is_space() { splicer.whole.cues.put(:spaces) }
    rest = rest[end + 1..]
    is_after_mark = separator is '\'' | '"' | '`' | ')' | ']' and not rest.starts_with("./")
  }
}

pub fn Wording.is_slash(self) -> Bool { @paths.all == [FilePath.slash()] }

pub fn Wording.ends_with_slash(self) -> Bool {
  @paths.all.any(path => path.parts.size > 1 and path.parts.last() == :empty)
}

fn Piece.starts_with_slash(self) -> Bool {
  match self {
    :literal(text) => text.starts_with("/") or text.starts_with("\\")
    :field(field) => field.paths.all.any(path => path.parts.size > 1 and path.parts[0] is :empty)
  }
}

// Returns none if they make no template, or it isn't known which of several they make.
fn template_of(pieces: [Piece]) -> List<Piece>? {
  has_field = pieces.any(piece => match piece {
    :literal(text) => text.has('%') or text.has('{')
    :field(field) => not field.templates.is_empty()
  })

  if not has_field { return none }
  var template = List<Piece>()
  for piece in pieces {
    if piece is :field(field) and not field.templates.is_empty() {
      [inner] = field.templates else return none
      template.extend(inner)
    } else {
      template.push(piece)
    }
  }

  if template.size <= max_template_pieces { template } else { none }
}

// The wording of an f-string, or of texts that are added together.
pub fn Wording.spliced(all_pieces: [Piece]) -> Wording {
  pieces = all_pieces.filter(piece => piece is not :literal(""))
  var splicer = Splicer {}
  if template_of(pieces) is some(template) { splicer.whole.templates.push(template) }
  for index, piece in pieces {
    part = match piece {
      :literal(text) => Wording.literal(text)
      :field(field) => field
    }

    has_slash_before = splicer.whole.ends_with_slash()
    has_slash_after = part.ends_with_slash() or pieces.get(index + 1)?.starts_with_slash() == true

    // A phrase, such as a message's prefix, isn't part of the word beside it.
    stands_apart = piece is :field(_) and part.cues.has(:spaces)
    if stands_apart and not has_slash_before { splicer.end_word() }
    splicer.whole.paths.append(part.paths)
    if part.words.is_empty() { splicer.extend_word(part.as_word()) }
    for position, word in part.words {
      if position > 0 { splicer.end_word() }
      splicer.extend_word(word)
    }

    if stands_apart and not has_slash_after { splicer.end_word() }
    is_in_path = has_slash_before or has_slash_after
    is_one_word = part.words.is_empty() and not part.cues.has(:spaces)
    if not (is_in_path and is_one_word) { splicer.whole.cues.add_all(part.cues) }

    // A piece of a longer path isn't shown by itself. Any other may be a name with spaces in it.
    if is_in_path { continue }
    splicer.whole.quote_inside(part)
    if not part.words.is_empty() { splicer.whole.quote_words([part.as_word()]) }
  }

  splicer.finish()
}

// An arrow by itself stands for a rename, a copy or a link, but not beside a word that says which.
pub fn Wording.announces(self, action: Action) -> Bool {
  // **A message that says it's skipping something announces nothing.** Any other announces each
  // action that it has a verb for.
  claim if @cues.has(:refusal) { not result } else if @cues.has(:announces(action)) { result }

  // **Nothing is deleted or overwritten on the strength of an arrow,** or of another action's verb.
  claim if result and not @cues.has(:announces(action)) {
    action is not :delete | :write and every other: Action { not @cues.has(:announces(other)) }
  }

  if @cues.has(:refusal) { return false }
  if @cues.has(:announces(action)) { return true }
  has_verb = @cues.any(cue => cue is :announces(_))
  @cues.has(:arrow) and not has_verb and action is :rename | :duplicate | :link
}
