// The paths that a message shows, and which of a change's files they stand for.
import ./catalog
import ./file_path { FilePath, Part }
import ./path_set { PathSet }
import ./sentences { DeletionReadings, MoveReadings, Sentences, Span }
import ./wording { Action, Word, Wording }

// The files that a change is given. Each may have several paths, such as one from each arm of an
// `if`, and those are absolute. If there are two, they're a source and its destination.
pub type Files {
  pub readonly each: List<List<FilePath>>,
  action: Action,
  working_folders: List<FilePath>,
  keys: List<u64>,  // those of the first file
  touched: List<FilePath>,  // the files, and the other paths that are true of a destination
  renamed: Set<FilePath> = Set(),  // the destinations that have another name
  relocated: Set<FilePath> = Set(),  // those that may be a file in another folder
  names: Set<FilePath> = Set(),  // the source's, if the destination may be a folder to put it in
  link_folders: Set<FilePath> = Set(),  // the destination's, if it's a symbolic link
}
  claim if @each.size > 0 {
    every path in @each[0] { @keys.has(key_of(path)) }
  }

pub fn Files.new(
  given: [PathSet],
  working_folder: PathSet,
  action: Action,
  call: Str,
  is_into_folder: Bool = false,
) -> Files {
  claim result.each.size == given.size

  working_folders = working_folder.all
  each = given.map(file => absolute_paths(file, working_folders))
  keys = each.first_items(1).flatten().map(key_of)
  var files = Files { each, action, working_folders, keys, touched: each.flatten() }
  [sources, destinations] = each else return files
  spellings = Set.of(sources.flat_map(source => source.name().spellings()))
  files.renamed = Set.of(destinations.filter(path => not spellings.has(path.name())))
  files.relocated = files.in_other_folders(given[0], given[1])
  if catalog.takes_folder(call) {
    files.names = Set.of(sources.map(source => source.name()))
    is_typed = given[1].all.any(path => {
      path.is_typed() and not sources.any(source => path.is_made_from(source.name()))
    })

    // A folder that's shown is where the file goes, so the folders above it may be left out.
    if is_into_folder or is_typed { files.relocated = files.relocated.difference(files.renamed) }
  }

  if catalog.makes_symbolic_link(call) {
    files.link_folders = folders_of(destinations)

    // A link to a bare name leads to its own folder, which is the photo's if it was listed there.
    files.relocated.retain(link => not given[0].all.any(name => name.is_listed_in(link.parent())))
  }

  for path in destinations {
    files.touched.append([path.parent(), path.parent().without_subfolders()])
    files.touched.append(files.names.map(name => path.joined(name)))
  }

  files
}

// The folder that the file goes into, provided that it's there by then. A destination that ends
// with the file's own name is its new path.
pub fn Files.folder_for(self, destination: FilePath) -> FilePath {
  if not @names.is_empty() and @renamed.has(destination) {
    destination
  } else {
    destination.parent()
  }
}

// Whether a message needn't show the folder of some destination.
pub fn Files.may_leave_out_folder(self) -> Bool {
  @each.last_items(1).flatten().any(path => not @relocated.has(path))
}

pub fn Files.has_new_name(self) -> Bool { @each.size != 2 or not @renamed.is_empty() }

// An empty text names no file.
fn absolute_paths(file: PathSet, folders: [FilePath]) -> List<FilePath> {
  paths = file.all.filter(path => path.parts != [Part.empty])
  Set.of(paths.flat_map(path => folders.map(folder => folder.joined(path)))).into_list()
}

// The source of a symbolic link is given relative to the link.
fn Files.is_meant(self, file: FilePath, shown: FilePath) -> Bool {
  shown.stands_for(file, @working_folders) or @link_folders.any(folder => {
    @each[0].has(file) and shown.relative_to(folder).leads_to(file, @working_folders)
  })
}

fn folders_of(paths: [FilePath]) -> Set<FilePath> { Set.of(paths.map(path => path.parent())) }

// The destinations whose folder has to be shown.
fn Files.in_other_folders(self, old: PathSet, new: PathSet) -> Set<FilePath> {
  [sources, destinations] = @each else return Set()
  folders = folders_of(sources)
  var new_folders = Map.of(destinations, path => (path, path.parent()))
  for path in new.all {
    inner = path.folder_before_typed(sources) else continue
    for start in @working_folders {
      if folders.has(start.joined(inner)) { new_folders[start.joined(path)] = start.joined(inner) }
    }
  }

  // With several folders, it isn't known which goes with which. It's taken for a rename in place if
  // some name changes, and the folders were found in the same order, as they aren't in a swap.
  // Very many paths have their folders merged when they're renamed, so that form counts too.
  siblings = old.pairs(new, (path, other) => path.parent().joined(other.name()))
  merged = folders_of(absolute_paths(siblings, @working_folders))
  found = Set.of(new_folders.values()).keys()
  if not @renamed.is_empty() and (found == folders.keys() or found == merged.keys()) {
    return Set()
  }

  Set.of(destinations.filter(path => folders.size != 1 or not folders.has(new_folders[path])))
}

// One of the paths that a word, or a few words together, may be.
data Mention { path: FilePath, reading: Size }

pub type Message {
  wording: Wording,
  readings: Set<PathSet> = Set(),
  repeated: Set<Size> = Set(),          // the readings that come more than once in a run of words
  words: Map<Size, Set<Size>> = Map(),  // for each single word, the readings that end with it
  by_name: Map<u64, List<Mention>> = Map(),
  sentences: Sentences,
}

// A path that ends with a name can only stand for a file of that name.
fn key_of(path: FilePath) -> u64 {
  if path.parts.last() is some(:name(_)) {
    file_path.hash_of(path.parts.last_items(1))
  } else {
    nameless
  }
}

const nameless: u64 = 0

// A path that's written into the message itself may have spaces, so nearby words are read together.
const max_words_in_path = 12

// The word at the end, and each longer path that it may be the end of.
fn readings(words: [Word]) -> List<PathSet> {
  var found = List<PathSet>()
  for word in reverse words.last_items(max_words_in_path) {
    rest = found.last().map(later => wording.gap().followed_by(later)) else PathSet.blank()
    if word.paths.all.size * rest.all.size > path_set.max_paths { break }
    found.push(word.paths.followed_by(rest))
  }

  found
}

pub fn Message.new(take wording: Wording) -> Message {
  (runs, forms) = wording.runs()
  var message = Message { wording, sentences: Sentences { forms } }
  for key, run in runs {
    spans = message.add_words(run.value) + message.spliced_texts(run.value, runs)
    message.sentences.runs[key] = sentences.SpannedWords(run.value, spans)
  }

  message
}

fn Message.add_words(edit self, words: [Word]) -> List<Span> {
  var seen = Set<Size>(), spans = List<Span>()
  for last, word in words {
    ids = readings(words[..last + 1]).map(reading => @add(reading))
    for earlier, id in ids {
      if not seen.add(id) { @repeated.add(id) }
      spans.push(Span { reading: id, first: last - earlier, last })
    }

    if not word.is_phrase { @words.get_or_insert(ids[0], Set()).extend(ids) }
  }

  spans
}

// A name that was put into the message whole may have more words than are read together.
fn Message.spliced_texts(edit self, words: [Word], runs: Map<u64, wording.Words>) -> List<Span> {
  var spans = List<Span>()
  for last, word in words {
    for text in word.ends {
      whole = runs.get(text.hash) else continue
      spans.push(Span { reading: @add(whole[0].paths), first: last + 1 - text.size, last })
    }
  }

  spans
}

fn Message.add(edit self, reading: PathSet) -> Size {
  if @readings.position(reading) is some(id) { return id }
  id = @readings.size
  @readings.add(reading)
  for written in reading.all {
    path = written.tidied()
    if path.parts.is_empty() { continue }
    @by_name.get_or_insert(key_of(path), []).push(Mention { path, reading: id })
  }

  id
}

pub fn Message.announces(self, action: Action) -> Bool { @wording.announces(action) }

// A quick way to rule out most messages, since each is tried with every change.
pub fn Message.may_show(self, files: Files) -> Bool {
  files.each.is_empty() or @by_name.has(nameless) or files.keys.any(key => @by_name.has(key))
}

// Whether any of the message's paths stands for the file.
spec fn Message.has_path_for(self, file: FilePath, files: Files) -> Bool {
  opaque
  any key in [key_of(file), nameless] {
    @by_name.get(key) is some(found) and any mention in found { files.is_meant(file, mention.path) }
  }
}

// A destination may be shown by its folder instead, or if it's a folder, with the name in it.
spec fn Message.has_destination(self, path: FilePath, files: Files) -> Bool {
  opaque
  @has_path_for(path, files)
    or @has_path_for(path.parent(), files)
    or any name in files.names { @has_path_for(path.joined(name), files) }
}

fn Message.mentions_of(self, file: FilePath, files: Files) -> List<Mention> {
  claim (result.size > 0) == @has_path_for(file, files)
  claim if result.size > 0 { @by_name.has(key_of(file)) or @by_name.has(nameless) }

  @mentions_under(key_of(file), file, files) + @mentions_under(nameless, file, files)
}

fn Message.mentions_under(self, key: u64, file: FilePath, files: Files) -> List<Mention> {
  found = @by_name.get(key) else return []
  found.filter(mention => files.is_meant(file, mention.path))
}

// One message, as it bears on one change.
type Comparison {
  message: read Message,
  files: read Files,
  own: Set<FilePath>,  // the message's paths that stand for something that the change touches
}

fn Comparison.new(message: Message, files: Files) -> Comparison {
  own = files.touched.flat_map(
    file => message.mentions_of(file, files).map(mention => mention.path)
  )
  Comparison { message, files, own: Set.of(own) }
}

// Whether the message shows a file of this name in a folder that the change doesn't touch.
fn Comparison.shows_elsewhere(self, file: FilePath) -> Bool {
  namesakes = @message.by_name.get(key_of(file)) else return false
  namesakes.any(stray => {
    longer = @message.words.get(stray.reading) else return false
    stray.path.parts.size > 1
      and not namesakes.any(other => longer.has(other.reading) and @own.has(other.path))
  })
}

// If the script picks among several paths here, each of those that matter has to be the change's
// own.
fn Comparison.is_settled(self, mention: Mention, matters: fn(FilePath) -> Bool) -> Bool {
  reading = @message.readings.key_at(mention.reading)
  not reading.is_choice
    or reading.all.map(path => path.tidied()).all(path => @own.has(path) or not matters(path))
}

fn Comparison.mentions_of(self, file: FilePath) -> List<Mention> {
  claim if result.size > 0 { @message.has_path_for(file, @files) }

  @message.mentions_of(file, @files).filter(mention => {
    leaves_out_folders =
      mention.path.parts.size == 1 and not mention.path.leads_to(file, @files.working_folders)
    @is_settled(mention, path => key_of(path) == key_of(file))
      and not (leaves_out_folders and @shows_elsewhere(file))
  })
}

// For a change that has one file.
fn Comparison.shows(self, file: FilePath) -> Bool {
  found = @mentions_of(file)
  if found.is_empty() or @files.action is not :delete { return not found.is_empty() }
  holders = @readings_of(file.folders_above())
  most = found.map(mention => mention.path.parts.size).max()
  longest = readings_in(found.filter(mention => mention.path.parts.size == most))
  deleted = longest.union(@in_full(Sighting { path: file, mentions: found }))
  names = readings_in(found).difference(deleted)
  @message.sentences.cover(DeletionReadings { deleted, names, holders })
}

fn Comparison.mentions_of_folder(self, folder: FilePath) -> List<Mention> {
  @mentions_of(folder).filter(mention => {
    (mention.path.is_surely_shown() or mention.path.leads_to(folder, @files.working_folders))
      and @is_settled(mention, _ => true)
  })
}

// Whether a path that stands for the destination says which folder that's in.
fn Comparison.has_new_folder(self, new: FilePath, destination: FilePath) -> Bool {
  if new.parent().is_surely_shown() { return true }

  // It may be a bare name, which seems to be beside the source. That may be right.
  beside = @files.each[0].map(source => source.parent().joined(new))
  if new.parts.size > 1
      and beside.has(destination)
      and beside.all(path => @files.each[1].has(path)) {
    return true
  }

  // It shows the working folder only beside the source's whole path, as in "card/a.jpg -> a.jpg".
  new.leads_to(destination, @files.working_folders) and @files.each[0].all(source => {
    found = @mentions_of(source)
    found.is_empty() or found.any(old => old.path.leads_to(source, @files.working_folders))
  })
}

// The old path may end in the same folders, and can't count for both.
fn Comparison.new_paths(self, destination: FilePath, old_paths: Set<Size>) -> List<Mention> {
  @mentions_of(destination).filter(new => {
    is_old = not new.path.leads_to(destination, @files.working_folders)
      and @files.each[0].any(source => new.path.leads_to(source, @files.working_folders))
    is_another = not is_old and old_paths.any(reading => reading != new.reading)
    @has_new_folder(new.path, destination) and (is_another or @message.repeated.has(new.reading))
  })
}

// The subfolders that a deep listing found may be left to a relative path, as in "copy 2020/a.jpg
// to backup".
fn Comparison.new_folders(self, destination: FilePath) -> List<Mention> {
  if @shows_elsewhere(destination) { return [] }
  top = destination.parent().without_subfolders()
  var found = @mentions_of_folder(destination.parent())
  if @mentions_of(destination).any(mention => top.joined(mention.path) == destination) {
    found.append(@mentions_of_folder(top))
  }

  found
}

fn Comparison.shows_new_name(self, destination: FilePath, old_paths: Set<Size>) -> Bool {
  found = @mentions_of(destination)
  if found.is_empty() or @files.action is :link { return not found.is_empty() }
  @message.sentences.have_source_first(MoveReadings {
    sources: old_paths,
    destinations: readings_in(found),
  })
}

// The mentions that say where the file goes.
fn Comparison.mentions_of_destination(self, path: FilePath, old_paths: Set<Size>) -> List<Mention> {
  claim if result.size > 0 { @message.has_destination(path, @files) }

  is_relocated = @files.relocated.has(path)
  is_renamed = @files.renamed.has(path)
  var found = if is_relocated { @new_paths(path, old_paths) } else { @mentions_of(path) }
  if is_relocated and (not is_renamed or @shows_new_name(path, old_paths)) {
    found.append(@new_folders(path))
  }

  if @files.names.is_empty() or (is_relocated and not is_renamed) { return found }
  found.filter(mention => @is_settled(mention, _ => true))
    + @files.names.keys().flat_map(name => @new_paths(path.joined(name), old_paths))
}

fn readings_in(mentions: [Mention]) -> Set<Size> {
  Set.of(mentions.map(mention => mention.reading))
}

// Every reading that may be one of the paths.
fn Comparison.readings_of(self, paths: [FilePath]) -> Set<Size> {
  readings_in(paths.flat_map(path => @message.mentions_of(path, @files)))
}

fn folders_above(paths: [FilePath]) -> List<FilePath> {
  Set.of(paths.flat_map(path => path.folders_above())).into_list()
}

// One of a file's paths, and where the message shows it.
data Sighting { path: FilePath, mentions: List<Mention> }

fn sightings(paths: [FilePath], find: fn(FilePath) -> List<Mention>) -> List<Sighting> {
  paths
    .map(path => Sighting { path, mentions: find(path) })
    .filter(each => not each.mentions.is_empty())
}

// The readings that are all of the path.
fn Comparison.in_full(self, seen: Sighting) -> Set<Size> {
  readings_in(
    seen.mentions.filter(mention => mention.path.leads_to(seen.path, @files.working_folders))
  )
}

// Returns the paths of the sources that come before a destination, and of the destinations that
// come after a source.
fn Comparison.in_order(
  self,
  sources: [Sighting],
  destinations: [Sighting],
) -> (Set<FilePath>, Set<FilePath>) {
  var leaving = Set<FilePath>(), arriving = Set<FilePath>()
  if sources.is_empty() or destinations.is_empty() { return (leaving, arriving) }
  names = @readings_of(@files.touched[@files.each[0].size..])
  source_folders = @readings_of(folders_above(@files.each[0]))
    .difference(@readings_of(folders_above(@files.each[1])))

  // In "photos/a.jpg -> backup/photos/a.jpg", the first path isn't short for the second.
  new_paths = Set.of(destinations.flat_map(new => @in_full(new).into_list()))
  olds = sources.group_by(old => {
    readings_in(old.mentions).difference(new_paths.difference(@in_full(old))).into_list()
  })

  var move = MoveReadings { names, source_folders }
  for new, at_new in destinations.group_by(new => readings_in(new.mentions).into_list()) {
    move.destinations = Set.of(new)
    for old, at_old in olds {
      move.sources = Set.of(old)
      if not @message.sentences.have_source_first(move) { continue }
      leaving.extend(at_old.map(seen => seen.path))
      arriving.extend(at_new.map(seen => seen.path))
    }
  }

  (leaving, arriving)
}

// For each of the files, those of its paths that the message shows.
pub fn Message.shown(self, files: Files) -> List<List<FilePath>> {
  claim result.size == files.each.size

  // **No file counts as shown without a path that stands for it.**
  claim if result.size > 0 {
    every path in result[0] { @has_path_for(path, files) }
  }

  claim if result.size == 2 {
    every path in result[1] { @has_destination(path, files) }
  }

  // The quick test rules out no message that would have matched.
  claim if not @may_show(files) { result[0].size == 0 }

  comparison = Comparison(self, files)
  [sources, destinations] =
    files.each else return files.each.map(paths => paths.filter(path => comparison.shows(path)))

  old_paths = comparison.readings_of(sources)
  olds = sightings(sources, path => comparison.mentions_of(path))
  news = sightings(destinations, path => comparison.mentions_of_destination(path, old_paths))
  (from, to) = (olds.map(seen => seen.path), news.map(seen => seen.path))
  if files.action is :link { return [from, to] }
  (leaving, arriving) = comparison.in_order(olds, news)
  [from.filter(path => leaving.has(path)), to.filter(path => arriving.has(path))]
}
