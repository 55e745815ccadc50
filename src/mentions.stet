// The paths that a message shows, and which of a change's files they stand for.
import ./file_path { FilePath, Part }
import ./path_set { PathSet }
import ./wording { Action, Word, Wording }

// The files that a change is given. Each may have several paths, such as one from each arm of an
// `if`, and those are absolute.
pub data Files { each: List<List<FilePath>> }

pub fn Files.new(given: [PathSet]) -> Files {
  Files { each: given.map(file => absolute_paths(file)) }
}

// An empty text names no file.
fn absolute_paths(file: PathSet) -> List<FilePath> {
  Set.of(file.all.filter(path => path.parts != [Part.empty]).map(path => path.absolute()))
    .into_list()
}

pub type Message { wording: Wording, by_name: Map<Part, List<FilePath>> = Map() }

// A path can only stand for one that has the same key.
fn key_of(path: FilePath) -> Part {
  if path.parts.last() is some(:name(name)) { :name(name) } else { :empty }
}

// A path that's written into the message itself may have spaces, so nearby words are read together.
const max_words_in_path = 12

// The word at the end, and each longer path that it may be the end of.
fn readings(words: [Word]) -> List<PathSet> {
  var found = List<PathSet>()
  for word in reverse words.last_items(max_words_in_path) {
    rest = found.last().map(later => wording.gap().followed_by(later)) else PathSet.blank()
    found.push(word.paths.followed_by(rest))
  }

  found
}

pub fn Message.new(take wording: Wording) -> Message {
  runs = wording.runs()
  var message = Message { wording }
  for run in runs {
    for position in 0..run.size {
      for reading in readings(run[..position + 1]) { message.add(reading) }
    }
  }

  message
}

fn Message.add(edit self, reading: PathSet) {
  for written in reading.all {
    path = written.tidied()
    @by_name.get_or_insert(key_of(path), []).push(path)
  }
}

pub fn Message.announces(self, action: Action) -> Bool { @wording.announces(action) }

fn Message.shows(self, file: FilePath) -> Bool {
  @by_name.get(key_of(file))?.any(path => path.stands_for(file)) == true
}

// For each of the files, those of its paths that the message shows.
pub fn Message.shown(self, files: Files) -> List<List<FilePath>> {
  files.each.map(paths => paths.filter(path => @shows(path)))
}
