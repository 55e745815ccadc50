import ./syntax { Syntax }

fn guess_in(source: Str) -> Switch? { guess(Syntax.parse(source)) }

test "the usual names are found" {
  expect guess_in("add('-n', '--dry-run')")
    == Switch { name: "--dry-run", control: :flag, is_inverted: false }
  expect guess_in("add('--apply')") == Switch { name: "--apply", control: :flag, is_inverted: true }
  expect guess_in("DRY_RUN = False") is some(Switch { control: :constant(_), .. })
}

test "an option comes before a constant, and a preview option before its opposite" {
  expect guess_in("DRY_RUN = True\nadd('--apply')")?.name == "--apply"
  expect guess_in("add('--apply')\nadd('--preview')")?.name == "--preview"
}

test "a name in a comment or a help text isn't an option" {
  expect guess_in("# --dry-run\nprint('use --dry-run')\nDRY_RUN = ask()") is none
}

test "an inverted option is set for the real run" {
  apply = Switch { name: "--apply", control: :flag, is_inverted: true }
  expect apply.is_set(:real) and not apply.is_set(:preview)
}

test "only an option that turns the real run on goes without its other names too" {
  apply = Switch { name: "--apply", control: :flag, is_inverted: true }.with_names([
    "-y", "--apply", "-y",
  ])
  expect apply.absent_names() == ["--apply", "-y"]
  expect apply.under_name("-y").absent_names() == ["-y", "--apply"]
  expect Switch { ..apply, is_inverted: false }.absent_names() == ["--apply"]
}
