// The paths that a message shows, and which of a change's files they stand for.
import ./catalog
import ./file_path { FilePath, Part }
import ./path_set { PathSet }
import ./wording { Action, Word, Wording }

// The files that a change is given. Each may have several paths, such as one from each arm of an
// `if`, and those are absolute. If there are two, they're a source and its destination.
pub type Files {
  pub readonly each: List<List<FilePath>>,
  working_folders: List<FilePath>,
  keys: List<u64>,  // those of the first file
  touched: List<FilePath>,  // the files, and the other paths that are true of a destination
  relocated: Set<FilePath> = Set(),  // the destinations that keep the name in another folder
  names: Set<FilePath> = Set(),  // the source's, if the destination may be a folder to put it in
  link_folders: Set<FilePath> = Set(),  // the destination's, if it's a symbolic link
}
  claim if @each.size > 0 {
    every path in @each[0] { @keys.has(key_of(path)) }
  }

pub fn Files.new(given: [PathSet], working_folder: PathSet, call: Str) -> Files {
  claim result.each.size == given.size

  working_folders = working_folder.all
  each = given.map(file => absolute_paths(file, working_folders))
  keys = each.first_items(1).flatten().map(key_of)
  var files = Files { each, working_folders, keys, touched: each.flatten() }
  [sources, destinations] = each else return files
  files.relocated = relocated(sources, destinations)
  if catalog.takes_folder(call) { files.names = Set.of(sources.map(source => source.name())) }
  if catalog.makes_symbolic_link(call) { files.link_folders = folders_of(destinations) }
  for path in destinations {
    files.touched.append([path.parent(), path.parent().without_subfolders()])
    files.touched.append(files.names.map(name => path.joined(name)))
  }

  files
}

// An empty text names no file.
fn absolute_paths(file: PathSet, folders: [FilePath]) -> List<FilePath> {
  paths = file.all.filter(path => path.parts != [Part.empty])
  Set.of(paths.flat_map(path => folders.map(folder => folder.joined(path)))).into_list()
}

// The source of a symbolic link is given relative to the link.
fn Files.is_meant(self, file: FilePath, shown: FilePath) -> Bool {
  shown.stands_for(file, @working_folders) or @link_folders.any(folder => {
    @each[0].has(file) and shown.relative_to(folder).leads_to(file, @working_folders)
  })
}

fn folders_of(paths: [FilePath]) -> Set<FilePath> { Set.of(paths.map(path => path.parent())) }

fn relocated(sources: [FilePath], destinations: [FilePath]) -> Set<FilePath> {
  names = Set.of(sources.flat_map(source => source.name().spellings()))
  kept = destinations.filter(path => names.has(path.name()))

  // A rename in place may leave some names as they are.
  folders = folders_of(sources)
  is_in_place =
    folders == folders_of(destinations) and (folders.size == 1 or kept.size < destinations.size)
  if is_in_place { Set() } else { Set.of(kept) }
}

// One of the paths that a word, or a few words together, may be.
data Mention { path: FilePath, reading: Size }

pub type Message {
  wording: Wording,
  readings: Set<PathSet> = Set(),
  repeated: Set<Size> = Set(),          // the readings that come more than once in a run of words
  words: Map<Size, Set<Size>> = Map(),  // for each single word, the readings that end with it
  by_name: Map<u64, List<Mention>> = Map(),
}

// A path that ends with a name can only stand for a file of that name.
fn key_of(path: FilePath) -> u64 {
  if path.parts.last() is some(:name(_)) {
    file_path.hash_of(path.parts.last_items(1))
  } else {
    nameless
  }
}

const nameless: u64 = 0

// A path that's written into the message itself may have spaces, so nearby words are read together.
const max_words_in_path = 12

// The word at the end, and each longer path that it may be the end of.
fn readings(words: [Word]) -> List<PathSet> {
  var found = List<PathSet>()
  for word in reverse words.last_items(max_words_in_path) {
    rest = found.last().map(later => wording.gap().followed_by(later)) else PathSet.blank()
    if word.paths.all.size * rest.all.size > path_set.max_paths { break }
    found.push(word.paths.followed_by(rest))
  }

  found
}

pub fn Message.new(take wording: Wording) -> Message {
  runs = wording.runs()
  var message = Message { wording }
  for run in runs {
    var seen = Set<Size>()
    for position in 0..run.size {
      ids = readings(run[..position + 1]).map(reading => message.add(reading))
      for id in ids {
        if not seen.add(id) { message.repeated.add(id) }
      }

      if not run[position].is_phrase { message.words.get_or_insert(ids[0], Set()).extend(ids) }
    }
  }

  message
}

fn Message.add(edit self, reading: PathSet) -> Size {
  if @readings.position(reading) is some(id) { return id }
  id = @readings.size
  @readings.add(reading)
  for written in reading.all {
    path = written.tidied()
    if path.parts.is_empty() { continue }
    @by_name.get_or_insert(key_of(path), []).push(Mention { path, reading: id })
  }

  id
}

pub fn Message.announces(self, action: Action) -> Bool { @wording.announces(action) }

// A quick way to rule out most messages, since each is tried with every change.
pub fn Message.may_show(self, files: Files) -> Bool {
  files.each.is_empty() or @by_name.has(nameless) or files.keys.any(key => @by_name.has(key))
}

// Whether any of the message's paths stands for the file.
spec fn Message.has_path_for(self, file: FilePath, files: Files) -> Bool {
  opaque
  any key in [key_of(file), nameless] {
    @by_name.get(key) is some(found) and any mention in found { files.is_meant(file, mention.path) }
  }
}

// A destination may be shown by its folder instead, or if it's a folder, with the name in it.
spec fn Message.has_destination(self, path: FilePath, files: Files) -> Bool {
  opaque
  @has_path_for(path, files)
    or @has_path_for(path.parent(), files)
    or any name in files.names { @has_path_for(path.joined(name), files) }
}

fn Message.mentions_of(self, file: FilePath, files: Files) -> List<Mention> {
  claim (result.size > 0) == @has_path_for(file, files)
  claim if result.size > 0 { @by_name.has(key_of(file)) or @by_name.has(nameless) }

  @mentions_under(key_of(file), file, files) + @mentions_under(nameless, file, files)
}

fn Message.mentions_under(self, key: u64, file: FilePath, files: Files) -> List<Mention> {
  found = @by_name.get(key) else return []
  found.filter(mention => files.is_meant(file, mention.path))
}

// One message, as it bears on one change.
type Comparison {
  message: read Message,
  files: read Files,
  own: Set<FilePath>,  // the message's paths that stand for something that the change touches
}

fn Comparison.new(message: Message, files: Files) -> Comparison {
  own = files.touched.flat_map(
    file => message.mentions_of(file, files).map(mention => mention.path)
  )
  Comparison { message, files, own: Set.of(own) }
}

// Whether the message shows a file of this name in a folder that the change doesn't touch.
fn Comparison.shows_elsewhere(self, file: FilePath) -> Bool {
  namesakes = @message.by_name.get(key_of(file)) else return false
  namesakes.any(stray => {
    longer = @message.words.get(stray.reading) else return false
    stray.path.parts.size > 1
      and not namesakes.any(other => longer.has(other.reading) and @own.has(other.path))
  })
}

// If the script picks among several paths here, each of those that matter has to be the change's
// own.
fn Comparison.is_settled(self, mention: Mention, matters: fn(FilePath) -> Bool) -> Bool {
  reading = @message.readings.key_at(mention.reading)
  not reading.is_choice
    or reading.all.map(path => path.tidied()).all(path => @own.has(path) or not matters(path))
}

fn Comparison.mentions_of(self, file: FilePath) -> List<Mention> {
  claim if result.size > 0 { @message.has_path_for(file, @files) }

  @message.mentions_of(file, @files).filter(mention => {
    leaves_out_folders =
      mention.path.parts.size == 1 and not mention.path.leads_to(file, @files.working_folders)
    @is_settled(mention, path => key_of(path) == key_of(file))
      and not (leaves_out_folders and @shows_elsewhere(file))
  })
}

fn Comparison.shows(self, file: FilePath) -> Bool { not @mentions_of(file).is_empty() }

// Whether a path that stands for the folder tells anything about it.
fn Comparison.tells_of(self, shown: FilePath, folder: FilePath) -> Bool {
  shown.is_surely_shown() or shown.leads_to(folder, @files.working_folders)
}

fn Comparison.shows_folder(self, folder: FilePath) -> Bool {
  @mentions_of(folder)
    .any(mention => @tells_of(mention.path, folder) and @is_settled(mention, _ => true))
}

// The old path may end in the same folders, and can't count for both.
fn Comparison.shows_new_path(self, destination: FilePath, old_paths: Set<Size>) -> Bool {
  @mentions_of(destination).any(new => {
    is_old = not new.path.leads_to(destination, @files.working_folders)
      and @files.each[0].any(source => new.path.leads_to(source, @files.working_folders))
    is_another = not is_old and old_paths.any(reading => reading != new.reading)
    @tells_of(new.path.parent(), destination.parent())
      and (is_another or @message.repeated.has(new.reading))
  })
}

// The subfolders that a deep listing found may be left to a relative path, as in "copy 2020/a.jpg
// to backup".
fn Comparison.shows_folder_of(self, destination: FilePath) -> Bool {
  if @shows_elsewhere(destination) { return false }
  top = destination.parent().without_subfolders()
  @shows_folder(destination.parent())
    or (@shows_folder(top)
      and @mentions_of(destination).any(mention => top.joined(mention.path) == destination))
}

fn Comparison.shows_destination(self, path: FilePath, old_paths: Set<Size>) -> Bool {
  claim if result { @message.has_destination(path, @files) }

  if @files.relocated.has(path) {
    return @shows_new_path(path, old_paths) or @shows_folder_of(path)
  }

  if @files.names.is_empty() { return @shows(path) }
  @mentions_of(path).any(mention => @is_settled(mention, _ => true))
    or @files.names.any(name => @shows_new_path(path.joined(name), old_paths))
}

// For each of the files, those of its paths that the message shows.
pub fn Message.shown(self, files: Files) -> List<List<FilePath>> {
  claim result.size == files.each.size

  // **No file counts as shown without a path that stands for it.**
  claim if result.size > 0 {
    every path in result[0] { @has_path_for(path, files) }
  }

  claim if result.size == 2 {
    every path in result[1] { @has_destination(path, files) }
  }

  // The quick test rules out no message that would have matched.
  claim if not @may_show(files) { result[0].size == 0 }

  comparison = Comparison(self, files)
  [sources, destinations] =
    files.each else return files.each.map(paths => paths.filter(path => comparison.shows(path)))

  old_paths =
    Set.of(sources.flat_map(path => @mentions_of(path, files).map(mention => mention.reading)))
  [
    sources.filter(path => comparison.shows(path)),
    destinations.filter(path => comparison.shows_destination(path, old_paths)),
  ]
}
