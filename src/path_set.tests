fn named(word: Str) -> PathSet { PathSet.of(FilePath.named(word)) }

fn either(words: [Text]) -> PathSet {
  var paths = PathSet.blank()
  for word in words { paths.include(named(word)) }
  paths
}

fn join(left: PathSet, right: PathSet) -> PathSet { left.joined(right) }

type Step = append(Bool) | prepend(Bool) | parent | own_name | extend | rewrite | twice

fn after(step: Step, paths: PathSet) -> PathSet {
  match step {
    :append(which) => join(paths, named("{which}"))
    :prepend(which) => join(named("{which}"), paths)
    :parent => paths.map(path => path.parent())
    :own_name => paths.map(path => path.joined(path.name()))
    :extend => paths.followed_by(named("_1"))
    :rewrite => paths.mixed_with(named(".lower"))
    :twice => paths.map(path => path.followed_by(path))
  }
}

test "a loop settles, whatever it does to a path" (steps: List<Step>) {
  var paths = PathSet.of(FilePath.typed("option"))
  for _ in 0..100 {
    before = copy paths
    var next = copy paths
    for step in steps { next = after(step, next) }
    paths.include(next)
    if paths == before { return }
  }

  expect false
}

test "merged paths keep their names, and the folders that they share" {
  folders = either(List.filled_by(20, index => "{index}"))
  paths = join(join(join(folders, folders), named("raw")), either(["a", "b"]))
  expect paths.all.size == 2
  shown = join(named("raw"), named(each("a", "b"))).all[0]
  expect paths.all.any(path => shown.stands_for(path.absolute(), []))
}

test "a set is a choice unless a loop comes to each of its paths" {
  folders = either(["a", "b"])
  expect folders.is_choice and not either(["a", "a"]).is_choice
  expect not join(folders.one_by_one(), named("x")).is_choice
  expect join(folders.one_by_one(), folders.one_by_one()).is_choice
}
