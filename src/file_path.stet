// A path, as far as it's known without running the script.
//
// A name isn't known until then, so it's identified by its ingredients: the literal words and the
// library calls that it was made from.
import fnv

// Their hashes, sorted. Since each counts once, a loop that keeps extending a name settles.
pub type Ingredients = List<u64>

pub fn ingredient(word: Str) -> Ingredients { [fnv.hash_64(word)] }

pub fn mixed(first: [u64], second: [u64]) -> Ingredients {
  var all = (first + second).sorted()
  all.dedup()
  all
}

// What stands between two slashes.
pub type Part =
  | empty     // as before the slash that begins an absolute path
  | here      // .
  | up        // ..
  | start     // the folder that the script was started in, as an absolute path
  | or_empty  // ends a folder from os.path.dirname, which is an empty text if it has no parts
  | name(Ingredients)
  | folders(Ingredients)  // any number of them, perhaps none
  | typed(Ingredients)    // the same, at the start of a text from outside the script
  // These two are the end of a path whose parts aren't known, and whose signature is `of`.
  | last_folder(of: Ingredients)
  | last_folders(of: Ingredients, below: Ingredients)  // perhaps none
  | then(List<Part>)  // the path is the first item of a tuple, and these names are the others
  | ending(List<Part>)  // it's a list of any length, which ends with these names

fn Part.ingredients(self) -> Ingredients {
  match self {
    :empty | :here | :start | :or_empty => []
    :up => ingredient("..")
    :name(all) | :folders(all) | :typed(all) => all
    :last_folder(of) => mixed(of, ingredient("last folder"))
    :last_folders(of, below) => mixed(mixed(of, below), ingredient("last folders"))
    :then(items) | :ending(items) => ingredients_of(items)
  }
}

fn ingredients_of(parts: [Part]) -> Ingredients {
  mixed(parts.flat_map(part => part.ingredients()), [])
}

// Each ingredient counts once, so it takes the number of parts to tell card/card from card. That
// has a limit, so that a loop settles.
fn signature(parts: [Part]) -> Ingredients {
  names = parts.count(part => part.is_one_name())
  runs = parts.count(part => part.is_run())
  mixed(ingredients_of(parts), ingredient("{min(names, 6)} names, {min(runs, 3)} runs"))
}

pub fn stirred(hash: u64, more: u64) -> u64 {
  product = (hash ^ more) *% 0x9e37_79b9_7f4a_7c15
  (product ^ (product >> 32)) +% 1
}

pub fn hash_of(parts: [Part], seed: u64 = 0) -> u64 {
  var hash = seed
  for part in parts {
    kind: u64 = match part {
      :empty => 1
      :here => 2
      :start => 3
      :folders(_) | :typed(_) => 4
      :then(_) | :ending(_) | :or_empty => 5
      :up | :name(_) | :last_folder(_) | :last_folders(_, _) => 6
    }

    hash = stirred(hash, kind)
    for each in part.ingredients() { hash = stirred(hash, each) }
  }

  stirred(hash, 0)
}

fn Part.is_one_name(self) -> Bool { self is :name(_) | :last_folder(_) }
fn Part.is_run(self) -> Bool { self is :folders(_) | :typed(_) | :last_folders(_, _) }

// The folders that a text may have, if it's made from these parts.
fn run_from(parts: [Part], take all: Ingredients) -> Part {
  if parts.all(part => part is :typed(_)) { :typed(all) } else { :folders(all) }
}

// Two parts with no slash between them. A dot after anything else is only punctuation.
fn glued(left: Part, right: Part) -> Part {
  if left is :empty { return right }
  if right is :empty | :here | :up { return left }
  first: Part = if left is :here | :up { :name(ingredient(".")) } else { left }
  all = mixed(first.ingredients(), right.ingredients())
  if first.is_one_name() and right.is_one_name() { return :name(all) }
  run_from([first, right].filter(part => not part.is_one_name()), all)
}

// One with no parts is what's left of a bare name without the name.
pub data FilePath { parts: List<Part> }

pub fn FilePath.of(part: Part) -> FilePath { FilePath { parts: [part] } }
pub fn FilePath.named(word: Str) -> FilePath { FilePath.of(:name(ingredient(word))) }
pub fn FilePath.slash() -> FilePath { FilePath { parts: [:empty, :empty] } }
pub fn FilePath.home() -> FilePath { FilePath { parts: [:empty, :folders(ingredient("~"))] } }

// A text from outside the script, which may be a bare name or have folders.
pub fn FilePath.typed(source: Str) -> FilePath {
  name = ingredient(source)
  FilePath { parts: [:typed(mixed(name, ingredient("{source}/"))), :name(name)] }
}

// Adds two texts together.
pub fn FilePath.followed_by(take self, other: FilePath) -> FilePath {
  var parts = take @parts
  if parts.last() == :or_empty and other.parts != [Part.empty] {
    _ = parts.pop()

    // A slash after an empty text is the root, which makes this another folder.
    if parts.is_empty() {
      parts = [:empty]
    } else if other.parts.first() == :empty {
      parts = [:folders(mixed(ingredients_of(parts), ingredient("/")))]
    }
  }

  left = parts.pop() else Part.here
  right = other.parts.first() else Part.here

  // In "delete ./../a", the dots mustn't take away the word before them and leave "a".
  is_climbing = left.is_one_name() and right is :here | :up and other.parts.size > 1
  parts.push(if is_climbing { :folders(left.ingredients()) } else { glued(left, right) })
  for index, part in other.parts {
    // If there turn out to be no folders, the left touches what comes after them.
    if index == 1 and right is :folders(_) | :typed(_) {
      parts.push(glued(left, part))
    } else if index > 0 {
      parts.push(part)
    }
  }

  FilePath { parts }
}

// The same path without needless slashes and dots. The functions below return tidy paths.
pub fn FilePath.tidied(self) -> FilePath {
  var parts = List<Part>()
  for index, part in @parts {
    match part {
      :empty => if index == 0 and @parts.size > 1 { parts.push(part) }
      :here => if index == 0 { parts.push(part) }
      :or_empty => {}
      :up if parts.last()?.is_one_name() == true => _ = parts.pop()
      :name(all) if index == 0 and all == ingredient("~") => parts = FilePath.home().parts
      else => parts.push(part)
    }
  }

  if parts == [Part.empty] { FilePath.slash() } else { FilePath { parts } }
}

fn FilePath.is_absolute(self) -> Bool { @parts.first() is some(:empty | :start) }

pub fn FilePath.joined(self, other: FilePath) -> FilePath {
  inner = other.tidied()
  if inner.is_absolute() {
    inner
  } else {
    FilePath { parts: @tidied().parts + inner.parts }.tidied()
  }
}

pub fn FilePath.absolute(self) -> FilePath { FilePath.of(:start).joined(self) }

pub fn FilePath.parent(self) -> FilePath { @joined(FilePath.of(:up)) }

// Each folder that holds the file, at any depth. The path has to be tidy.
pub fn FilePath.folders_above(self) -> List<FilePath> {
  List.filled_by(max(@parts.size - 1, 0), last => FilePath { parts: copy @parts[..=last] })
}

// Whether it's the other folder, or one above that. Both paths have to be tidy.
pub fn FilePath.holds(self, other: FilePath) -> Bool {
  // **Never one beside it or below it,** nor one that its path climbs out of again.
  claim result
    == (@parts.size <= other.parts.size and every at in 0..other.parts.size {
      if at < @parts.size { other.parts[at] == @parts[at] } else { other.parts[at] is not :up }
    })

  other.parts.starts_with(@parts) and other.parts[@parts.size..].all(part => part is not :up)
}

// Python takes the last part off a path as it's written, even if that's a dot.
fn FilePath.without_last_part(self) -> FilePath {
  parts = @tidied().parts
  if not parts.all(part => part is :here | :up) { return @parent() }
  FilePath { parts: copy parts[..max(parts.size - 1, 0)] }
}

// What pathlib gives as the parent.
pub fn FilePath.written_parent(self) -> FilePath {
  folder = @without_last_part()
  if folder.parts.is_empty() { FilePath.of(:here) } else { folder }
}

pub fn FilePath.dirname(self) -> FilePath {
  has_last_slash = @parts.size > 1 and @parts.last() == :empty
  folder = if has_last_slash { @tidied() } else { @without_last_part() }

  // pathlib leaves out a leading dot.
  is_written = folder.parts.any(part => part is not :here and FilePath.of(part).is_surely_shown())
  if is_written { folder } else { FilePath { parts: folder.parts + [Part.or_empty] } }
}

pub fn FilePath.name(self) -> FilePath {
  parts = @tidied().parts
  if parts.last() is some(last) and last.is_one_name() { return FilePath.of(last) }
  FilePath.of(:last_folder(signature(parts)))
}

// A name is the same if it's put together again from its stem and its suffix.
pub fn FilePath.spellings(self) -> List<FilePath> {
  [self, @mixed_with(FilePath.named("stem")).mixed_with(FilePath.named("suffix"))]
}

// Whether there's anything to print, however few subfolders there turn out to be.
pub fn FilePath.is_surely_shown(self) -> Bool { @parts.any(part => not part.is_run()) }

// The same, without any subfolders at its end that may not be there.
pub fn FilePath.without_subfolders(self) -> FilePath {
  last = @parts.find_last_where(part => FilePath.of(part).is_surely_shown()) else return self
  FilePath { parts: copy @parts[..last + 1] }
}

// Returns none unless the script settles that the path is inside the base.
pub fn FilePath.below(self, base: FilePath) -> FilePath? {
  whole = @absolute()
  FilePath { parts: copy try whole.parts.strip_prefix(base.absolute().parts) }
}

// If it isn't known where the base is, all that's known is that leading folders are left out.
pub fn FilePath.relative_to(self, base: FilePath) -> FilePath {
  if @below(base) is some(rest) { return rest }
  var folders = @tidied().parts, name = List<Part>()
  if folders.last()?.is_one_name() == true { name = folders.split_off(folders.size - 1) }
  rest = Part.last_folders(signature(folders), signature(base.tidied().parts))
  FilePath { parts: [rest] + name }
}

// Whether this is all of the file's path, from one of the folders.
pub fn FilePath.leads_to(self, file: FilePath, folders: [FilePath]) -> Bool {
  folders.any(folder => folder.joined(self) == file)
}

// Whether a message that shows this tidy path may be taken to mean the file, which is absolute.
pub fn FilePath.stands_for(self, file: FilePath, working_folders: [FilePath]) -> Bool {
  // **Only the file's own folders.** All that follows the first part is the end of the file's path.
  claim if result and @parts[0] is not :here | :up { file.parts.ends_with(@parts[1..]) }

  // Among plain names, a path may leave out leading folders and nothing else.
  claim if @parts.first() is some(:name(_)) { result == file.parts.ends_with(@parts) }

  match @parts.first() else return false {
    :here | :up => @leads_to(file, working_folders)
    :empty | :start | :or_empty => self == file
    :name(_) | :folders(_) | :typed(_) | :then(_) | :ending(_) => file.parts.ends_with(@parts)
    :last_folder(of) | :last_folders(of, _) => {
      before = file.parts.strip_suffix(@parts[1..]) else return false
      before.ends_with(@parts[..1]) or signature(before) == of
    }
  }
}

fn FilePath.has_folders(self) -> Bool {
  @parts.size > 1 or @parts.any(part => part.is_run() or part is :start)
}

// Whether the other is one of its folders, or several in a row.
pub fn FilePath.has_folder(self, other: FilePath) -> Bool {
  wanted = other.tidied().parts.filter(part => part is not :empty | :here)
  folders = @parent().parts
  for at in 0..folders.size {
    if not wanted.is_empty() and folders[at..].starts_with(wanted) { return true }
  }

  false
}

fn FilePath.name_ingredients(self) -> Ingredients {
  if @tidied().parts.all(part => part is :empty | :here) {
    []
  } else {
    @name().parts[0].ingredients()
  }
}

// What an operation on texts makes from the two. It may change any folders that they have, but its
// name is taken to come from their names.
pub fn FilePath.mixed_with(self, other: FilePath) -> FilePath {
  name = Part.name(mixed(@name_ingredients(), other.name_ingredients()))
  if not @has_folders() and not other.has_folders() { return FilePath.of(name) }
  all = mixed(signature(@parts), signature(other.parts))
  FilePath { parts: [run_from(@before_name() + other.before_name(), all), name] }
}

fn FilePath.before_name(self) -> [Part] {
  if @parts.last()?.is_one_name() == true { @parts[..@parts.size - 1] } else { @parts[..] }
}

// Whether it's a text from outside the script, with nothing added after it.
pub fn FilePath.is_typed(self) -> Bool {
  @parts is [:typed(folders), :name(name)] and name.all(each => folders.has(each))
}

// The folder that the script put a new name in, if that's a text from outside which is taken to
// have no slash. One that's made from an old path has that path's folders.
pub fn FilePath.folder_before_typed(self, old_paths: [FilePath]) -> FilePath? {
  old = old_paths
    .filter_map(path => copy path.parent().parts.last())
    .filter(part => part is :typed(_))
  folders = @parent().parts
  last = try folders.find_last_where(part => {
    part is not :typed(_) or old.any(run => FilePath.of(part).is_made_from(FilePath.of(run)))
  })

  FilePath { parts: copy folders[..=last] }
}

// The same name, in the folder that an operation on texts makes of this one.
pub fn FilePath.with_folders_edited(self, edits: FilePath, leaves_folder: Bool) -> FilePath {
  all = mixed(signature(@parent().parts), ingredients_of(edits.parts))
  var folder = FilePath.of(:folders(all))
  if leaves_folder { folder.parts.push(:name(all)) }
  folder.joined(@name())
}

// A name that depends on the whole path, and has no folders.
pub fn FilePath.digest(self) -> FilePath { FilePath.of(:name(ingredients_of(@parts))) }

// Whether each of its folders is one of these words.
pub fn FilePath.has_only_folders(self, words: [Str]) -> Bool {
  @parent().parts
    .all(part => part is :empty | :here | :up or words.any(word => part == :name(ingredient(word))))
}

pub fn FilePath.ingredients(self) -> Ingredients { ingredients_of(@parts) }

pub fn FilePath.is_made_from(self, other: FilePath) -> Bool {
  own = ingredients_of(@parts)
  ingredients_of(other.parts).all(each => own.has(each))
}

// Whether it's a bare name that came from a listing of the folder.
pub fn FilePath.is_listed_in(self, folder: FilePath) -> Bool {
  top = folder.without_subfolders()
  @parts.size == 1 and top.parts.last() is some(:name(_)) and @is_made_from(top)
}

pub fn FilePath.is_made_by(self, operation: Str) -> Bool {
  ingredients_of(@parts).has(ingredient(operation)[0])
}

// The folder of what this pattern finds. Its subfolders are named after all the patterns that the
// search may be given, so they're the same whichever it is.
pub fn FilePath.searched(self, patterns: [FilePath]) -> FilePath {
  any_depth = Part.folders(ingredients_of(patterns.flat_map(pattern => pattern.parts)))
  parts =
    @tidied().parts.map(part => if part == :name(ingredient("**")) { any_depth } else { part })
  if parts.last() == any_depth { FilePath { parts } } else { FilePath { parts }.parent() }
}

// A tuple of this path and some names, as os.path.split returns.
pub fn FilePath.tuple_with(self, names: [FilePath]) -> FilePath {
  FilePath { parts: @parts + [Part.then(names.flat_map(name => name.name().parts))] }
}

// The list of its parts, as splitting it at each slash gives.
pub fn FilePath.pieces(self) -> FilePath {
  FilePath { parts: @mixed_with(FilePath.named("parts")).parts + [Part.ending(@name().parts)] }
}

// Returns none unless that item of a tuple or a list is known. A negative index counts from the
// end.
pub fn FilePath.item(self, index: Int) -> FilePath? {
  if index == -1 and @parts.last() is some(:ending(names)) { return FilePath { parts: names } }
  :then(names) = try @parts.last() else return none
  if index == 0 { return FilePath { parts: copy @parts[..@parts.size - 1] } }
  FilePath.of(try names.get(if index < 0 { names.size + index } else { index - 1 }))
}

// Whether it looks as if a loop keeps adding to it.
pub fn FilePath.is_repetitive(self) -> Bool {
  @parts.any(part => part is not :empty and @parts.count(other => other == part) > 2)
}

// One path to stand for several. It keeps the last folders that they share.
pub fn FilePath.merged(paths: [FilePath]) -> FilePath {
  require not paths.is_empty()

  if paths.size == 1 { return paths[0] }
  var lists = paths.map(path => path.parts)
  var lasts = List<Part>()
  for edit parts in lists { lasts.push(parts.pop() else Part.here) }
  last: Part = if lasts.all(part => part == lasts[0]) {
    lasts[0]
  } else {
    :name(ingredients_of(lasts))
  }

  if lists.all(parts => parts == lists[0]) { return FilePath { parts: lists[0] + [last] } }

  var shared = lists[0][..]
  for parts in lists { shared = shared.common_suffix(parts) }

  // Otherwise a loop that adds folders at the front would never settle.
  if shared.find_last_where(part => part is :folders(_) | :typed(_)) is some(at) {
    shared = shared[at + 1..]
  }

  leading = lists.flat_map(parts => copy parts[..parts.size - shared.size])
  FilePath { parts: [Part.folders(ingredients_of(leading))] + shared + [last] }
}

// The same file, with its folders no longer told apart.
pub fn FilePath.shortened(self) -> FilePath {
  last = @parts.last() else return self
  FilePath { parts: [:folders(ingredients_of(@parts[..@parts.size - 1])), last] }
}
