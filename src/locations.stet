// What the library's operations on paths do to a file's folders and its name.
part of walk

// An early pass may not know the value yet, and then it has no paths.
fn Walker.paths_of(self, value: Value) -> PathSet {
  paths = @wording_of(value).paths
  is_nameless = paths.is_blank() and value.atoms.any(atom => atom is :ordinary | :unknown)
  if is_nameless { PathSet.of(FilePath.typed("nameless")) } else { paths }
}

fn Walker.joined(self, arguments: Arguments) -> Wording {
  var paths = PathSet.of(FilePath { parts: [] })
  var parts = arguments.positional.map(part => @paths_of(part))
  if arguments.more is some(more) {
    // There may be any number of these, in any order.
    each = @paths_of(more)
    parts.push(each.map(path => path.mixed_with(FilePath.typed("*")).parent()))
    parts.push(each)
  }

  for part in parts {
    paths = paths.pairs(part, (folder, inner) => folder.joined(inner))
  }

  @wording_of(arguments.from(0).last() else Value.impossible()).with_paths(paths)
}

fn Walker.locate(edit self, locator: Locator, call: Invocation) -> Value {
  arguments = call.arguments
  subject = arguments.find(0, "path", Value.impossible())
  paths = @paths_of(subject)
  wording = @wording_of(subject)
  Value.ordinary(match locator {
    :join => @joined(arguments)
    :name => name_of(wording)
    :parent => parent_of(wording)
    :absolute => wording.with_paths(paths.map(path => path.absolute()))
    :relative => {
      base = @paths_of(arguments.find(1, "start", Value.literal(".")))
      wording.with_paths(paths.pairs(base, (path, folder) => path.relative_to(folder)))
    }
    :with_name => {
      name = arguments.find(1, "name", Value.impossible())
      @wording_of(name)
        .with_paths(paths.pairs(@paths_of(name), (path, new) => path.parent().joined(new)))
    }
    :restyled => {
      style = @named_after(call.name, arguments.after_first().all())
      Wording.from(
        paths.pairs(style.paths, (path, more) => path.parent().joined(path.mixed_with(more).name()))
      )
    }
    :working_folder => Wording.path(FilePath.of(:start))
    :home => Wording.path(FilePath.home())
  })
}

fn name_of(path: Wording) -> Wording { path.with_paths(path.paths.map(each => each.name())) }

fn parent_of(path: Wording) -> Wording { Wording.from(path.paths.map(each => each.parent())) }

// The wording of an attribute that the catalog lists as data.
fn attribute_wording(owner: Wording, name: Str) -> Wording {
  match name {
    "path" => owner
    "name" => name_of(owner)
    "parent" => parent_of(owner)
    "stem" | "suffix" => name_of(owner).derived(name)
    else => owner.derived(name)
  }
}
