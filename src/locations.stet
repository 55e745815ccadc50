// What the library's operations on paths do to a file's folders and its name.
part of walk

// An early pass may not know the value yet, and then it has no paths.
fn Walker.paths_of(self, value: Value) -> PathSet {
  paths = @wording_of(value).paths
  is_nameless = paths.is_blank() and value.atoms.any(atom => atom is :ordinary | :unknown)
  if is_nameless { PathSet.of(FilePath.typed("nameless")) } else { paths }
}

fn Walker.joined(self, arguments: Arguments) -> Wording {
  var paths = PathSet.of(FilePath { parts: [] })
  var parts = arguments.positional.map(part => @paths_of(part))
  if arguments.more is some(more) {
    // There may be any number of these, in any order.
    each = @paths_of(more)
    parts.push(each.map(path => path.mixed_with(FilePath.typed("*").absolute()).parent()))
    parts.push(each)
  }

  for part in parts { paths = paths.joined(part) }
  Wording.from(paths).ending_like(@wording_of(arguments.from(0).last() else Value.literal(".")))
}

// The working folder is kept as a variable, which only os.chdir sets.
fn working_folder_slot() -> Slot { Slot { owner: top_frame, name: ".working folder" } }

fn Walker.working_folder(edit self) -> PathSet {
  value = @read(working_folder_slot())
  var folders = value.wording.paths
  if value.atoms.has(:unset) { folders.include(PathSet.of(FilePath.of(:start))) }
  folders
}

fn Walker.locate(edit self, locator: Locator, call: Invocation) -> Value {
  arguments = call.arguments
  subject = arguments.find(0, "path", Value.impossible())
  pattern = arguments.find(1, "pattern", Value.impossible())
  paths = @paths_of(subject)
  wording = @wording_of(subject)
  Value.ordinary(match locator {
    :join => @joined(arguments)
    :name => name_of(wording)
    :parent => Wording.from(wording.paths.map(path => path.dirname()))
    :absolute => Wording.from(@working_folder().joined(paths)).ending_like(wording)
    :relative => {
      base = @paths_of(arguments.find(1, "start", Value.literal(".")))
      Wording.from(relative_paths(paths, base))
    }
    :with_name => {
      name = arguments.find(1, "name", Value.impossible())
      Wording.from(paths.pairs(@paths_of(name), (path, new) => path.parent().joined(new)))
    }
    :restyled => {
      style = @named_after(call.name, arguments.after_first().all())
      Wording.from(
        paths.pairs(style.paths, (path, more) => path.parent().joined(path.mixed_with(more).name()))
      )
    }
    :working_folder => Wording.from(@working_folder())
    :change_folder => {
      @write(working_folder_slot(), Value.ordinary(Wording.from(@working_folder().joined(paths))))
      Wording.blank()
    }
    :home => Wording.path(FilePath.home())
    :split => Wording.from(paths.map(path => path.dirname().tuple_with([path])))
    :split_extension => Wording.from(paths.map(path => {
      stem = path.name().mixed_with(FilePath.named("stem"))
      path.parent().joined(stem).tuple_with([path.mixed_with(FilePath.named("suffix"))])
    }))
    :split_text => if arguments.at(1).wording.is_slash()
        and (arguments.all().size == 2 or call.name == ".rsplit") {
      attribute_wording(wording, "parts")
    } else {
      @named_after(call.name, arguments.all())
    }
    :list_names => Wording.from(@names_listed(call))
    :list_paths => @listed_in(@paths_of(arguments.find(0, "path", Value.literal("."))), call)
    :glob(is_method: false) => @found_by([arguments.find(0, "pathname", Value.impossible())], call)
    :glob(is_method: true) => @found_by([subject, pattern], call)
    :recursive_glob => @found_by([subject, Value.literal("**"), pattern], call)
    :walk => {
      tops = @searched([arguments.find(0, "top", Value.impossible()), Value.literal("**")])
      Wording.from(tops.map(top => {
        top.tuple_with(["folders", "files"].map(kind => top.joined(FilePath.named(kind)).digest()))
      }))
    }
  })
}

fn Walker.names_listed(self, call: Invocation) -> PathSet {
  // An ingredient counts once, so without this a subfolder would seem to have its parent's names.
  is_nested =
    @paths_of(Value.any_of(call.arguments.all())).all.any(path => path.is_made_by(call.name))
  operation = if is_nested { "{call.name} again" } else { call.name }
  @named_after(operation, call.arguments.all()).paths.map(path => path.digest())
}

// Each folder is paired with every name, as it would be if the script joined them itself.
fn Walker.listed_in(self, folders: PathSet, call: Invocation) -> Wording {
  Wording.from(folders.joined(@names_listed(call)))
}

fn Walker.searched(self, pattern: [Value]) -> PathSet {
  patterns = @joined(Arguments.of(pattern)).paths
  patterns.map(path => path.searched(patterns.all))
}

fn Walker.found_by(self, pattern: [Value], call: Invocation) -> Wording {
  @listed_in(@searched(pattern), call)
}

// Replacing one of a path's folders with another leaves its name as it was, and replacing a text
// that's in none of them leaves its folders.
fn Walker.replaced(self, call: Invocation) -> Value {
  paths = @paths_of(call.arguments.at(0))
  replaced = @paths_of(call.arguments.at(1))
  is_folder = paths.all.any(path => replaced.all.any(folder => path.has_folder(folder)))
  if not is_folder and not @is_in_no_folder(call.arguments.at(1), paths) { return @computed(call) }

  // The empty text keeps the other arguments in their positions.
  edits = @named_after(call.name, [Value.literal("")] + call.arguments.from(1)).paths
  leaves_folder =
    @paths_of(call.arguments.at(2)).all.all(new => new.parts.any(part => part is :name(_)))
  Value.ordinary(Wording.from(paths.pairs(edits, (path, change) => {
    if is_folder { return path.with_folders_edited(change, leaves_folder) }
    path.parent().joined(path.name().mixed_with(change))
  })))
}

// Whether the paths have folders, which the script writes out, and none of which has the text in
// it.
fn Walker.is_in_no_folder(self, sought: Value, paths: PathSet) -> Bool {
  text = sought.exact_text() else return false
  has_folders = not paths.is_blank() and paths.all.all(path => path.parent().is_surely_shown())
  if not has_folders or text.has('/') or text.has('\\') or "..".contains(text) { return false }
  var words = List<Str>()
  for expression in @script.expressions {
    :text(literal) = expression.form else continue
    words.extend(literal.split('/').filter(word => not word.contains(text)))
  }

  paths.all.all(path => path.has_only_folders(words))
}

// An item of ordinary data, which may be a tuple that one of the operations above returned.
fn Walker.item_wording(self, source: Value, key: Value) -> Wording {
  other = @named_after("[]", [source, key])
  index = match key.only() {
    some(:whole(number)) => number
    else => if key.wording.value == @named_after("USub", [whole(1)]) { -1 } else { return other }
  }

  tuples = source.wording.paths
  if tuples.is_blank() or tuples.all.any(tuple => tuple.item(index) is none) { return other }
  Wording.from(tuples.map(tuple => tuple.item(index) else panic("each has this item")))
}

// If each path has a base of its own, as when both come from one option with a default, they're
// taken to go together.
fn relative_paths(paths: PathSet, bases: PathSet) -> PathSet {
  nearest = paths.all.map(path => nearest_base(path, bases))
  if nearest.has(none) or bases.all.any(base => not nearest.has(base)) {
    return paths.pairs(bases, (path, base) => path.relative_to(base))
  }

  paths.map(path => path.relative_to(nearest_base(path, bases) else panic("each has a base")))
}

fn nearest_base(path: FilePath, bases: PathSet) -> FilePath? {
  above = bases.all.filter(base => path.below(base) is not none)
  copy try above.max_by(base => base.absolute().parts.size)
}

fn name_of(path: Wording) -> Wording { Wording.from(path.paths.map(each => each.name())) }

// The wording of an attribute that the catalog lists as data.
fn attribute_wording(owner: Wording, name: Str) -> Wording {
  match name {
    "path" => owner
    "name" => name_of(owner)
    "parent" => Wording.from(owner.paths.map(path => path.written_parent()))
    "parts" => Wording.from(owner.paths.map(path => path.pieces()))
    "stem" | "suffixes" => name_of(owner).derived(name)
    "suffix" => name_of(owner).derived(name).read_as(:extension)
    else => owner.derived(name)
  }
}

// A color code or a line's end adds nothing to the text that it's put in.
fn library_wording(dotted_name: Str) -> Wording {
  match dotted_name {
    "os.sep" | "os.path.sep" => Wording.literal("/")
    "os.curdir" | "os.path.curdir" => Wording.literal(".")
    "os.pardir" | "os.path.pardir" => Wording.literal("..")
    "os.environ" | "sys.stdin" => Wording.typed(dotted_name)
    "os.linesep" => Wording.literal("")
    else => if dotted_name.starts_with("colorama.") {
      Wording.literal("")
    } else {
      Wording.of(dotted_name)
    }
  }
}
