// These tests draw a change and the preview's messages, each with an action and some names, and
// work out from those alone whether the change is announced.
import ./outcomes { is_clean }

// In the Python, $1 and $2 are the files.
table Call  | python: Str                | files: Size {
  rename    | "os.rename($1, $2)"        | 2
  move      | "shutil.move($1, $2)"      | 2
  duplicate | "shutil.copyfile($1, $2)"  | 2
  link      | "Path($2).hardlink_to($1)" | 2
  remove    | "os.remove($1)"            | 1
  unlink    | "Path($1).unlink()"        | 1
  mkdir     | "os.makedirs($1)"          | 1
  write     | "open($1, 'w')"            | 1
  touch     | "os.utime($1)"             | 1
}

table Verb   | text: Str {
  renaming   | "Renaming"
  move       | "Would move"
  backup     | "[dry run] backup"
  symlink    | "symlink"
  delete     | "DELETE:"
  remove     | "Would remove"
  create     | "Would create"
  save       | "Saving"
  update     | "Would update"
  arrow      | "->"
  copy_arrow | "copy ->"
  found      | "Found"
  skip       | "Skipping the move, copy or delete of"
  cannot     | "Can't create or update"
}

table is_about(verb: Verb, call: Call) -> Bool {
  :renaming or :move or :arrow     | :rename or :move   => true
  :backup or :arrow or :copy_arrow | :duplicate         => true
  :symlink or :arrow               | :link              => true
  :delete or :remove               | :remove or :unlink => true
  :create                          | :mkdir             => true
  :create or :save or :update      | :write             => true
  :update                          | :touch             => true
  _                                | _                  => false
}

// No two of these are the same for every photo.
table Name | python: Str {
  own      | "name"
  lowered  | "name.lower()"
  sidecar  | "name + '.xmp'"
  prefixed | "f'old_\{name}'"
  stem     | "Path(name).stem"
  fixed    | "'undo.log'"
}

type Names = List<Name> where it.size <= 3

data Said { verb: Verb, names: Names }

type Preview = List<Said> where it.size <= 3

// A file may be either of two, by a condition that can't be decided.
data File { name: Name, otherwise: Name? }

fn File.names(self) -> List<Name> { [@name, @otherwise else @name] }

fn File.python(self) -> Text {
  other = @otherwise else return @name.python
  "({@name.python} if maybe else {other.python})"
}

fn is_called_clean(preview: [Said], call: Call, first: File, second: File) -> Bool {
  var source = "for name in os.listdir():\n"
  for said in preview {
    source.add(
      "  print(\"{said.verb.text}\", {said.names.map(name => Text(name.python)).join(", ")})\n"
    )
  }

  source.add("  dry or " + call.python.replace("$1", first.python()).replace("$2", second.python()))
  is_clean(source)
}

fn Said.is_in_order(self, source: Name, destination: Name) -> Bool {
  if source == destination { return @names.count(name => name == source) > 1 }
  at = @names.find(destination) else return false
  @names[..at].has(source)
}

// Whether it shows this name for the file at the index.
fn Said.shows(self, name: Name, index: Size, call: Call, files: [File]) -> Bool {
  match call {
    :rename | :move | :duplicate => files[1 - index].names().any(other => {
      if index == 0 { @is_in_order(name, other) } else { @is_in_order(other, name) }
    })
    :remove | :unlink => @names.first() == name  // There are only spaces between the names.
    else => @names.has(name)
  }
}

// Each name that a file may have is in a message that has the action, and a name for every file.
fn should_be_clean(preview: [Said], call: Call, files: [File]) -> Bool {
  var fitting = preview.filter(said => is_about(said.verb, call))
  for index, file in files {
    fitting.retain(said => file.names().any(name => said.shows(name, index, call, files)))
  }

  for index, file in files {
    for name in file.names() {
      if not fitting.any(said => said.shows(name, index, call, files)) { return false }
    }
  }

  true
}

fn just(name: Name) -> File { File { name, otherwise: none } }

test "each verb announces its own actions, and no others" {
  for verb in Verb.all {
    for call in Call.all {
      said = Said { verb, names: [:own, :lowered] }
      expect is_called_clean([said], call, just(:own), just(:lowered)) == is_about(verb, call)
    }
  }
}

test "each name stands for itself, and no other" {
  (shown, real) = (each(Name.all), each(Name.all))
  expect is_called_clean([Said { verb: :delete, names: [shown] }], :remove, just(real), just(real))
    == (shown == real)
}

test "a change is announced just if its action and each of its names are" (
  call: Call,
  first: File,
  second: File,
  drawn: Preview,
) {
  files = copy [first, second][..call.files]

  // Drawn messages seldom fit, so also try them with the right verb, and beside one that fits in
  // part.
  fitting = Verb.all.first_where(verb => is_about(verb, call)) else panic("each call has a verb")
  var preview: List<Said> = drawn
  if each(false, true) { preview = drawn.map(said => Said { ..said, verb: fitting }) }
  if each(false, true) {
    preview.push(Said { verb: fitting, names: [first.name, second.name] })
  }

  expect is_called_clean(preview, call, first, second) == should_be_clean(preview, call, files)
}

test "a link's source may also be its destination" {
  said = Said { verb: :symlink, names: [:sidecar, :stem] }
  expect is_called_clean([said], :link, File { name: :sidecar, otherwise: :stem }, just(:stem))
}

test "two messages may each show one of the names that a new folder may have" {
  preview = [Name.own, :stem].map(name => Said { verb: :create, names: [name] })
  expect is_called_clean(preview, :mkdir, File { name: :own, otherwise: :stem }, just(:fixed))
}

test "an arrow that comes before both names points to no other destination" {
  preview = [Name.own, :fixed].map(name => Said { verb: :arrow, names: [:prefixed, name] })
  first = File { name: :prefixed, otherwise: :fixed }
  expect is_called_clean(preview, :link, first, File { name: :fixed, otherwise: :own })
}
