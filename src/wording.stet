// What a value would say if it were printed, which is how a message is matched with a change.
import ./file_path { FilePath }
import ./path_set { PathSet }

pub table Action | title: Str                              | words: Str {
  rename         | "renames or moves a file"               | "rename renames renamed renaming move moves moved moving mv"
  duplicate      | "copies a file"                         | "copy copies copied copying cp backup"
  delete         | "deletes a file or folder"              | "delete deletes deleted deleting remove removes removed removing unlink erase rm rmdir"
  make_folder    | "creates a folder"                      | "create creates created creating make making mkdir"
  write          | "writes a file"                         | "write writes writing wrote written save saves saved saving create creates created creating append appending update updating overwrite touch"
  link           | "creates a link"                        | "link links linked linking symlink hardlink ln"
  restamp        | "changes a file's times or permissions" | "set setting update updating change changing touch chmod chown timestamp mtime permissions"
}

pub type Cue =
  | announces(Action)
  | arrow
  | refusal  // it says that something is skipped or went wrong
  | spaces

const refusals = "skip skips skipped skipping cannot error failed ignoring already"

fn cues_by_word() -> Map<Text, List<Cue>> {
  var cues = Map<Text, List<Cue>>()
  for action in Action.all {
    for word in action.words.words() { cues.get_or_insert(word, []).push(:announces(action)) }
  }

  for word in refusals.words() { cues[word] = [:refusal] }
  cues
}

const word_cues: Map<Text, List<Cue>> = cues_by_word()
const separators = ascii_set(" \t\r\n/\\'\"`,:;()[]<>=|")

// What a word, or a mark between two words, does in a sentence. One that may be several of these
// counts as the last of them.
pub table Sense {
  nothing    // a space or a quote
  comma      // or "and"
  pointer    // an arrow, or "to"
  aside      // any other mark, or "at" or "in"
  plain      // any other word, a number or a date
  extension  // such as .xmp, which is only a file with something before it
  deleting   // a verb
  folder     // a path that ends with a plain word
  file       // any other path
}

pub fn Sense.is_path(self) -> Bool { self is :folder | :file }

fn Sense.or_else(self, other: Sense) -> Sense {
  if Int(self) > Int(other) { self } else { other }
}

fn Sense.followed_by(self, other: Sense) -> Sense {
  if self is not :nothing and other is :extension { return :file }
  if other is :folder { return :folder }
  if self is :nothing or other is :nothing {
    @or_else(other)
  } else {
    @or_else(other).or_else(:plain)
  }
}

// What stands between two spaces or other separators, apart from slashes. A phrase is a whole text
// that has separators, and which may or may not be a path.
pub data Word {
  paths: PathSet,
  is_phrase: Bool = false,
  sense: Sense = :nothing,
  mark: Sense = :nothing,   // that of the separator before it
  forms: Set<u64> = Set(),  // the quoted runs that it may be, if it's a phrase
  ends: List<Spliced> = [],
}

// A text whose words were put into a longer one. It's also quoted whole, under this hash.
pub data Spliced { size: Size, hash: u64 }

// Words that come one after another.
pub type Words = Frozen<List<Word>>

// A text that's longer isn't taken apart again when it's put into another, so doubling it is cheap.
const max_words = 64

pub type Wording {
  pub readonly paths: PathSet = PathSet.blank(),  // the whole text, read as a path
  words: List<Word> = [],  // if it has several, and they're the same every way
  quoted: Map<u64, Words> = Map(),  // other runs that it may have, by their hashes
  forms: Set<u64> = Set(),  // those of them that may be the whole text
  pub readonly sense: Sense = :nothing,  // that of the whole text, read as a word
  pub readonly cues: Set<Cue> = Set(),
  // How it may have been put together, if it has a % or a { and so may be filled in later.
  pub readonly templates: List<List<Piece>> = [],
}

// A loop may go on making new templates, or longer ones. Leaving one out only loses a match.
const max_templates = 4
const max_template_pieces = 32

pub type Piece = literal(Text) | field(Wording)

pub fn Wording.blank() -> Wording { Wording {} }
pub fn Wording.from(take paths: PathSet) -> Wording { Wording { paths, sense: :file } }
pub fn Wording.path(take path: FilePath) -> Wording { Wording.from(PathSet.of(path)) }

pub fn Wording.of(ingredient: Str) -> Wording {
  Wording.path(FilePath.named(ingredient)).read_as(:plain)
}

pub fn Wording.typed(source: Str) -> Wording { Wording.path(FilePath.typed(source)) }

pub fn Wording.read_as(self, sense: Sense) -> Wording { Wording { ..self, sense } }

// For a path whose last part is the other. With no extension, that's taken for a folder's name.
pub fn Wording.ending_like(self, last: Wording) -> Wording { @read_as(last.sense.or_else(:folder)) }

// For a number or a date that's made from this. It has no folders, and isn't a file.
pub fn Wording.as_one_name(self) -> Wording {
  Wording { paths: @paths.map(path => path.digest()), sense: :plain }
}

pub fn Wording.one_by_one(self) -> Wording { Wording { ..self, paths: @paths.one_by_one() } }

// Adds another way that the value may have been made.
pub fn Wording.include(edit self, other: Wording) {
  if @paths.is_blank() {
    @words = other.words
  } else if not other.paths.is_blank() and @words != other.words {
    @add_form(replace(edit @words, []))
    @add_form(other.words)
  }

  @forms.add_all(other.forms)
  @sense = @sense.or_else(other.sense)
  @paths.include(other.paths)
  @quote_inside(other)
  @cues.add_all(other.cues)
  for template in other.templates {
    if @templates.size < max_templates { @templates.push_unique(template) }
  }
}

fn Wording.quote_words(edit self, words: [Word]) -> u64 {
  var hash: u64 = 0
  for word in words {
    for sense in [word.mark, word.sense] { hash = file_path.stirred(hash, u64(Int(sense))) }
    hash = word.paths.hash(file_path.stirred(hash, if word.is_phrase { 1 } else { 0 }))
  }

  _ = @quoted.get_or_insert_by(hash, () => Frozen.of(copy words))
  hash
}

fn Wording.add_form(edit self, words: [Word]) {
  if not words.is_empty() { @forms.add(@quote_words(words)) }
}

fn Wording.quote_inside(edit self, other: Wording) {
  for hash, run in other.quoted {
    if not @quoted.has(hash) { @quoted[hash] = run }
  }
}

fn Wording.as_word(self) -> Word {
  is_phrase = not @words.is_empty() or not @quoted.is_empty()
  Word { paths: @paths, is_phrase, sense: @sense, forms: @forms }
}

// Notes that the text shows `other` by itself.
pub fn Wording.quote(edit self, other: Wording) {
  @quote_inside(other)
  var whole = other.as_word()
  if not other.words.is_empty() { whole.forms.add(@quote_words(other.words)) }
  @forms.add_all(whole.forms)
  if not other.paths.is_blank() { @add_form([whole]) }
  @cues.add_all(other.cues)
}

// Every run of words that the text may show, by its hash, and those that may be all of it.
pub fn Wording.runs(self) -> (Map<u64, Words>, Set<u64>) {
  var all = Wording {}
  all.quote(self)
  (all.quoted, all.forms)
}

// The result of an operation that makes something new from this and the others, such as `.upper()`.
pub fn Wording.derived(
  self,
  operation: Str,
  others: [Wording] = [],
  keeps_cues: Bool = false,
) -> Wording {
  var paths = PathSet.of(FilePath.named(operation)).mixed_with(@paths)
  var sense = @sense.or_else(:plain)
  for other in others {
    paths = paths.mixed_with(other.paths)
    sense = sense.or_else(if other.sense is :extension { :file } else { other.sense })
  }

  if sense is :deleting and not keeps_cues { sense = :plain }
  Wording { paths, sense, cues: if keeps_cues { @cues } else { Set() } }
}

pub fn without_colors(text: Str) -> Text {
  var plain = ""
  for index, part in text.split_text("\x1b[").list() {
    plain.add(if index == 0 { part } else { part.cut('m').1 else part })
  }

  plain
}

fn without_punctuation(word: Str) -> Str {
  if word.ends_with("??") { return word }  // It's a pattern, such as 20??.
  var end = word.size
  while end > 0 and word[end - 1] is '.' | '!' | '?' | '-' { end -= 1 }
  word[..end]
}

fn no_text() -> PathSet { PathSet.of(FilePath.of(:empty)) }

// In a path, any separator other than a slash is part of a name.
pub fn gap() -> PathSet { PathSet.of(FilePath.named(" ")) }

// Reads a text from left to right.
type Splicer {
  whole: Wording = Wording { paths: no_text() },
  word: Word = Word { paths: no_text() },
}

fn Splicer.end_word(edit self) {
  @whole.words.push(replace(edit @word, Word { paths: no_text() }))
}

fn Splicer.extend_word(edit self, more: Word) {
  @word.paths.append(more.paths)
  if more.is_phrase { @word.is_phrase = true }
  @word.sense = @word.sense.followed_by(more.sense)
  @word.mark = @word.mark.or_else(more.mark)
  @word.forms.add_all(more.forms)
  for text in more.ends { @word.ends.push_unique(text) }
}

fn Splicer.add_path(edit self, take path: FilePath, sense: Sense = :plain) {
  paths = PathSet.of(path)
  @whole.paths.append(paths)
  @extend_word(Word { paths, sense })
}

// Words with slashes between them are a path, as in "backup/failed.jpg", unless they're all cues,
// as in "rename/move".
fn Splicer.note_cues(edit self, chain: [Str]) {
  var found = List<Cue>()
  for word in chain {
    found.extend(word_cues.get(word.lower_ascii()) else {
      if chain.size > 1 and chain.any(has_letter) { @word.sense = @word.sense.or_else(:folder) }
      return
    })
  }

  @whole.cues.extend(found)
}

// The piece's words are the last that were added.
fn Splicer.quote_piece(edit self, piece: Wording) {
  @whole.quote_inside(piece)
  if piece.words.is_empty() { return @word.forms.add_all(piece.forms) }
  @word.ends.push_unique(Spliced {
    size: piece.words.size,
    hash: @whole.quote_words([piece.as_word()]),
  })
}

fn Splicer.finish(take self) -> Wording {
  @whole.sense = @word.sense
  for word in @whole.words {
    @whole.sense = @whole.sense.or_else(word.sense).or_else(:plain)
  }

  if @whole.words.is_empty() { @whole.forms = @word.forms } else { @end_word() }
  if @whole.words.size > max_words { @whole.add_form(replace(edit @whole.words, [])) }
  take @whole
}

fn has_letter(text: Str) -> Bool {
  text.bytes.any(byte => byte.is_letter()) or not text.is_ascii()
}

fn sense_of_word(written: Str) -> Sense {
  word = written.lower_ascii()
  if word == "and" { return :comma }
  if word[..] is "at" | "in" { return :aside }
  if word[..] is "to" | "into" { return :pointer }
  if word_cues.get(word)?.has(:announces(:delete)) == true { return :deleting }
  (stem, some(extension)) = word.cut_last('.') else return :plain
  is_amount = stem.to_int() is not none and extension.get(0)?.is_digit() == true  // as in 3.5MB
  if is_amount or not has_letter(extension) or stem.ends_with(".") or word[..] is "e.g" | "i.e" {
    return :plain
  }

  // A longer one is more likely a hidden file, such as .DS_Store.
  if stem.is_empty() and extension.size <= 4 { :extension } else { :file }
}

// The text starts with the separator. Any punctuation that ends the word before counts with it.
fn sense_of_mark(text: Str, has_punctuation: Bool) -> Sense {
  if text.starts_with(">") or text.starts_with("=>") { return :pointer }
  if text.starts_with(",") { return :comma }
  if text.starts_with("=") { return :plain }  // It says "is the same as".
  if has_punctuation { return :aside }
  if text[0].is_space() or text[0] is '\'' | '"' | '`' { :nothing } else { :aside }
}

pub fn Wording.literal(literal: Str) -> Wording {
  var splicer = Splicer {}
  text = without_colors(literal).replace("→", " -> ").replace("…", "...")
  if text.contains("->") or text.contains("=>") { splicer.whole.cues.put(:arrow) }
  if literal.has('%') or literal.has('{') { splicer.whole.templates.push([:literal(literal)]) }
  var rest = text[..], is_after_mark = false, chain = List<Str>()
  loop {
    end = rest.find_in(separators) else rest.size
    word = without_punctuation(rest[..end])
    match rest[..end] {
      "." if rest.starts_with("./") and not is_after_mark =>
        splicer.add_path(FilePath { parts: [:here, :empty] })
      "." if not is_after_mark => splicer.add_path(FilePath.of(:here))
      ".." => splicer.add_path(FilePath.of(:up))
      else => if not word.is_empty() { splicer.add_path(FilePath.named(word), sense_of_word(word)) }
    }

    chain.push(word)
    if rest.get(end) is not some('/' | '\\') { splicer.note_cues(replace(edit chain, [])) }
    separator = rest.get(end) else return splicer.finish()
    if rest[end..].starts_with("'t") and word.lower_ascii()[..] is "can" | "couldn" | "won" {
      splicer.whole.cues.put(:refusal)
    }

    if separator is '/' | '\\' {
      splicer.add_path(FilePath.slash())
    } else {
      splicer.end_word()
      splicer.word.mark = sense_of_mark(rest[end..], has_punctuation: word.size < end)
      splicer.whole.paths.append(gap())
    }

    if separator.is_space() { splicer.whole.cues.put(:spaces) }
    rest = rest[end + 1..]
    is_after_mark = separator is '\'' | '"' | '`' | ')' | ']' and not rest.starts_with("./")
  }
}

pub fn Wording.is_slash(self) -> Bool { @paths.all == [FilePath.slash()] }

pub fn Wording.ends_with_slash(self) -> Bool {
  @paths.all.any(path => path.parts.size > 1 and path.parts.last() == :empty)
}

fn Piece.starts_with_slash(self) -> Bool {
  match self {
    :literal(text) => text.starts_with("/") or text.starts_with("\\")
    :field(field) => field.paths.all.any(path => path.parts.size > 1 and path.parts[0] is :empty)
  }
}

// Returns none if they make no template, or it isn't known which of several they make.
fn template_of(pieces: [Piece]) -> List<Piece>? {
  has_field = pieces.any(piece => match piece {
    :literal(text) => text.has('%') or text.has('{')
    :field(field) => not field.templates.is_empty()
  })

  if not has_field { return none }
  var template = List<Piece>()
  for piece in pieces {
    if piece is :field(field) and not field.templates.is_empty() {
      [inner] = field.templates else return none
      template.extend(inner)
    } else {
      template.push(piece)
    }
  }

  if template.size <= max_template_pieces { template } else { none }
}

// The wording of an f-string, or of texts that are added together.
pub fn Wording.spliced(all_pieces: [Piece]) -> Wording {
  pieces = all_pieces.filter(piece => piece is not :literal(""))
  var splicer = Splicer {}
  if template_of(pieces) is some(template) { splicer.whole.templates.push(template) }
  for index, piece in pieces {
    part = match piece {
      :literal(text) => Wording.literal(text)
      :field(field) => field
    }

    has_slash_before = splicer.whole.ends_with_slash()
    has_slash_after = part.ends_with_slash() or pieces.get(index + 1)?.starts_with_slash() == true
    is_in_path = has_slash_before or has_slash_after

    // A phrase, such as a message's prefix, isn't part of the word beside it.
    stands_apart = piece is :field(_) and part.cues.has(:spaces)
    if stands_apart and not has_slash_before { splicer.end_word() }
    splicer.whole.paths.append(part.paths)

    // What's put after a dot is an extension.
    is_after_dot = pieces.get(index - 1) is some(:literal(before)) and before.ends_with(".")
    if is_after_dot and part.words.is_empty() and part.sense is :plain {
      splicer.word.sense = :file
    }

    if part.words.is_empty() { splicer.extend_word(Word { ..part.as_word(), forms: Set() }) }

    for position, word in part.words {
      if position > 0 { splicer.end_word() }
      splicer.extend_word(word)
    }

    is_one_word = part.words.is_empty() and not part.cues.has(:spaces)
    if not (is_in_path and is_one_word) {
      splicer.whole.cues.add_all(part.cues)
    } else if piece is :literal(name) and has_letter(name) {
      splicer.word.sense = splicer.word.sense.or_else(:folder)
    }

    // A piece of a longer path isn't shown by itself. Any other may be a name with spaces in it.
    if not is_in_path { splicer.quote_piece(part) }
    if stands_apart and not has_slash_after { splicer.end_word() }
  }

  splicer.finish()
}

// An arrow by itself stands for a rename, a copy or a link, but not beside a word that says which.
pub fn Wording.announces(self, action: Action) -> Bool {
  // **A message that says it's skipping something announces nothing.** Any other announces each
  // action that it has a verb for.
  claim if @cues.has(:refusal) { not result } else if @cues.has(:announces(action)) { result }

  // **Nothing is deleted or overwritten on the strength of an arrow,** or of another action's verb.
  claim if result and not @cues.has(:announces(action)) {
    action is not :delete | :write and every other: Action { not @cues.has(:announces(other)) }
  }

  if @cues.has(:refusal) { return false }
  if @cues.has(:announces(action)) { return true }
  has_verb = @cues.any(cue => cue is :announces(_))
  @cues.has(:arrow) and not has_verb and action is :rename | :duplicate | :link
}
