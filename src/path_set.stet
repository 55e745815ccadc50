// The paths that a value may be, with one for each way that it may have been made.
import ./file_path { FilePath }

// Every `if` can double the paths, and a loop can lengthen them for ever. Past these sizes, they're
// merged. A merged path still matches itself, but seldom another spelling.
const max_names = 32
pub const max_paths = 128
const max_parts = 256

table Detail {
  full
  one_for_each_name
  just_one
}

pub type PathSet {
  pub readonly all: List<FilePath> = [],
  // Whether the script picks among them in a way that wasn't followed, and needn't come to each.
  pub readonly is_choice: Bool = false,
  detail: Detail = :full,
}

pub fn PathSet.blank() -> PathSet { PathSet {} }
pub fn PathSet.of(take path: FilePath) -> PathSet { PathSet { all: [path] } }
pub fn PathSet.is_blank(self) -> Bool { @all.is_empty() }

fn within_limit(take path: FilePath) -> FilePath {
  if path.parts.size > max_parts { path.shortened() } else { path }
}

fn is_growing(paths: [FilePath]) -> Bool {
  paths.size > 2 and paths.any(path => path.is_repetitive())
}

// A set of other paths, that were made from the two.
fn PathSet.remade(self, other: PathSet, paths: [FilePath], is_choice: Bool) -> PathSet {
  var all = paths.map(path => within_limit(path))
  var detail = if Int(@detail) > Int(other.detail) { @detail } else { other.detail }
  if all.size > 1 {
    all = Set.of(all).into_list()
    by_name = all.group_by(path => copy path.parts.last_items(1))
    if detail is :just_one or by_name.size > max_names {
      detail = :just_one
      all = [FilePath.merged(all)]
    } else if detail is :one_for_each_name or all.size > max_paths or is_growing(all) {
      detail = :one_for_each_name
      all = by_name.map((_, group) => FilePath.merged(group))
    }
  }

  PathSet { all, is_choice: is_choice or @is_choice or other.is_choice, detail }
}

// Adds other ways that the value may have been made.
pub fn PathSet.include(edit self, other: PathSet) {
  if other.is_blank() or self == other { return }
  added = other.all.filter(path => not @all.has(path))
  is_choice = not @is_blank() and (not added.is_empty() or other.all.size < @all.size)
  if added.is_empty() and Int(other.detail) <= Int(@detail) {
    @is_choice = @is_choice or other.is_choice or is_choice
  } else {
    paths = copy @all + added
    self = @remade(other, paths, is_choice)
  }
}

pub fn PathSet.hash(self, seed: u64) -> u64 {
  var hash = file_path.stirred(seed, if @is_choice { 1 } else { 0 })
  for path in @all { hash = file_path.hash_of(path.parts, hash) }
  hash
}

// The same paths, for a loop that comes to each of them.
pub fn PathSet.one_by_one(self) -> PathSet { PathSet { ..self, is_choice: false } }

pub fn PathSet.map(self, change: fn(FilePath) -> FilePath) -> PathSet {
  @remade(self, @all.map(change), false)
}

// If both have several paths, it isn't known which go together.
pub fn PathSet.pairs(self, other: PathSet, combine: fn(FilePath, FilePath) -> FilePath) -> PathSet {
  paths = @all.flat_map(left => other.all.map(right => combine(left, right)))
  @remade(other, paths, @all.size > 1 and other.all.size > 1)
}

pub fn PathSet.joined(self, other: PathSet) -> PathSet {
  @pairs(other, (folder, inner) => folder.joined(inner))
}

// Adds two texts together. One of which nothing is known, such as a color code, adds nothing.
pub fn PathSet.append(edit self, other: PathSet) {
  if @is_blank() {
    self = other
  } else if other.all is [right] and other.detail is :full and @all.size == 1 {
    // A long literal is read a word at a time, and mustn't be copied for each.
    path = @all.remove(0).followed_by(right)
    @all.push(within_limit(path))
  } else if not other.is_blank() {
    paths = @pairs(other, (left, right) => left.followed_by(right))
    self = paths
  }
}

pub fn PathSet.followed_by(take self, other: PathSet) -> PathSet {
  @append(other)
  self
}

pub fn PathSet.mixed_with(self, other: PathSet) -> PathSet {
  if @is_blank() { return other }
  if other.is_blank() { return self }
  @pairs(other, (left, right) => left.mixed_with(right))
}
