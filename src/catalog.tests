import ./marks { findings_in }

test "a name is looked up whole" {
  expect library_behavior("os.rename") == :changes(:rename, "src dst")
  expect library_behavior(each("os.system", "os.path.os.rename", "rename", "builtins.eval")) is none
}

test "a list's remove isn't os.remove" {
  expect member_behavior("remove") is not some(:changes(_, _))
  expect member_behavior("unlink") is some(:changes(:delete, _))
}

test "only a known module has constants" {
  expect library_behavior("re.IGNORECASE") == :data
  expect library_behavior("helpers.WIPE") is none
}

test "a module that does something when it's imported isn't known" {
  expect is_known_module("os.path")
  expect not is_known_module(each("antigravity", "unittest.__main__", ".os", ""))
}

test "any mode that can write is a change" {
  expect is_read_only_mode(each("r", "rb", "rt"))
  expect not is_read_only_mode(each("w", "a", "x", "r+", "rb+"))
}

// Each call that changes files: its action, the files that a message has to show, and some uses.
// They're kept apart from the catalog so that a slip there is caught, and need nothing installed.
const changing_calls: List<(Action, Text, Text)> = [
  (
    :rename,
    "p, q",
    "os.rename(p, q); os.rename(dst=q, src=p); os.replace(p, q); shutil.move(p, q)",
  ),
  (:rename, "p, q", "os.renames(p, q); os.renames(new=q, old=p); p.rename(q); p.replace(q)"),
  (:rename, "p, q", "p.move(target=q); p.move_into(target_dir=q)"),
  (:duplicate, "p, q", "shutil.copy(p, q); shutil.copy2(dst=q, src=p); shutil.copyfile(p, q)"),
  (:duplicate, "p, q", "shutil.copytree(p, q); p.copy(q); p.copy_into(target_dir=q)"),
  (:delete, "p", "os.remove(p); os.unlink(path=p); os.rmdir(p); os.removedirs(name=p)"),
  (:delete, "p", "shutil.rmtree(p); p.unlink(); p.rmdir()"),
  (:delete, "p", "send2trash.send2trash(p); send2trash.send2trash(paths=[p])"),
  (:make_folder, "p", "os.mkdir(path=p); os.makedirs(name=p); p.mkdir()"),
  (:make_folder, "", "tempfile.mkdtemp(); tempfile.TemporaryDirectory()"),
  (:write, "", "tempfile.mkstemp(); tempfile.TemporaryFile(); tempfile.NamedTemporaryFile()"),
  (:write, "p", "os.truncate(p, 0); os.mkfifo(path=p); os.mknod(p)"),
  (:write, "p", "shutil.make_archive(p, 'zip', q); shutil.unpack_archive(q, p)"),
  (:write, "p", "logging.FileHandler(p); logging.handlers.RotatingFileHandler(filename=p)"),
  (:write, "p", "logging.basicConfig(filename=p)"),
  (:write, "p", "piexif.insert(b'', p); piexif.transplant(q, image=p); piexif.remove(src=p)"),
  (:write, "p", "picture.save(p); picture.save(fp=p, quality=90)"),
  (:write, "p", "p.write_text(''); p.write_bytes(b''); p.touch(); p.open('w')"),
  (:write, "p", "builtins.open(p, 'w'); io.open(mode='a', file=p); codecs.open(p, 'w')"),
  (:link, "p, q", "os.link(p, q); os.symlink(dst=q, src=p)"),
  (:link, "p, q", "q.symlink_to(p); q.hardlink_to(target=p); p.link_to(q)"),
  (:restamp, "p", "os.utime(path=p); os.chmod(p, 0); os.chown(p, 0, 0); os.lchown(p, 0, 0)"),
  (:restamp, "p", "shutil.chown(p, 0); shutil.copystat(q, p); shutil.copymode(q, dst=p)"),
  (:restamp, "p", "p.chmod(0); p.lchmod(0)"),
]

const imports = """
  import argparse, builtins, codecs, io, logging.handlers, piexif, PIL.Image, send2trash, tempfile
  picture = PIL.Image.open(q)
  """

test "a preview that reaches any call that changes files isn't clean" {
  (action, _, uses) = each(changing_calls + [(:write, "", "argparse.FileType('w')")])
  findings = findings_in("{imports}\n{each(uses.split_text("; ").list())}")
  expect findings.verdict() == :changes_files
  expect findings.preview.changes.map(change => change.action) == [action]
}

test "each call that changes files is announced just by a message with its files" {
  (action, files, uses) = each(changing_calls)
  use = each(uses.split_text("; ").list())
  shown = each(files, "q", "'other.jpg'")
  findings = findings_in("{imports}\nprint('{action.words.cut(' ').0}', {shown})\ndry or {use}")
  expect findings.verdict() == if shown == files or files == "" { :clean } else { :incomplete }
}

test "those tests have a use of every call that the catalog says may change files" {
  var used = Set.of([Text("argparse.FileType")])
  for (_, _, uses) in changing_calls {
    for use in uses.split_text("; ") {
      name = use.cut('(').0
      owner = name.cut('.').0
      used.add(if is_known_module(owner) { name } else { name.trim_prefix(owner) })
    }
  }

  listed = behaviors.filter((_, behavior) => behavior is :changes(_, _) | :opens(_, _) | :replaces)
  expect listed.keys().filter(name => not used.has(name)) == []
}
