import ./marks { mismarked }

fn with_parser(source: Str) -> Text {
  "import argparse; parser = argparse.ArgumentParser()\n{source}"
}

test "the option is found under its destination, whichever way it's stored" {
  declaration = each(
    "action='store_true'); on = lambda args: args.dry_run",
    "'-n', dest='show', action='store_true'); on = lambda args: args.show",
    "dest='apply', action='store_false'); on = lambda args: not args.apply",
    "dest='mode', action='store_const', const='show'); on = lambda args: args.mode == 'show'",
    "action=argparse.BooleanOptionalAction, default=True); on = lambda args: args.dry_run",
  )
  source = "parser.add_argument('--dry-run', {declaration}\nif not on(parser.parse_args()): p.unlink()  # real"
  expect mismarked(with_parser(source)) == []
}

test "an option that's stored the wrong way round is caught" {
  source = """
    parser.add_argument('--dry-run', action='store_false')
    if not parser.parse_args().dry_run: p.unlink()  # preview
    """
  expect mismarked(with_parser(source)) == []
}

test "other options may or may not be given" {
  source = """
    group = parser.add_mutually_exclusive_group()
    group.add_argument('--dry-run', action='store_true', default=True)
    group.add_argument('--no-dry-run', dest='dry_run', action='store_false')
    parser.add_argument('--force', action='store_true')
    parser.add_argument('folder', type=Path, default='.')
    args = parser.parse_args(sys.argv[1:])
    if not args.dry_run: args.folder.rmdir()  # real
    if args.force or not args.dry_run: p.unlink()  # both
    if args.force: args.dry_run = False
    if not args.dry_run: p.unlink()  # both
    """
  expect mismarked(with_parser(source)) == []
}

test "a list of the script's own may not have the option" {
  source = """
    parser.add_argument('--dry-run', action='store_true')
    if not parser.parse_args([]).dry_run: p.unlink()  # both
    """
  expect mismarked(with_parser(source)) == []
}

test "a subcommand that refuses the option isn't part of the preview" {
  source = """
    def tidy(args):
        if not args.dry_run: p.unlink()  # real
    def undo(args): q.unlink()  # real
    commands = parser.add_subparsers(dest='command')
    tidy_parser = commands.add_parser('tidy')
    tidy_parser.add_argument('--dry-run', action='store_true')
    tidy_parser.set_defaults(run=tidy)
    commands.add_parser('undo').set_defaults(run=undo)
    args = parser.parse_args()
    args.run(args)
    if args.command == 'undo': q.unlink()  # real
    args, rest = parser.parse_known_args()
    if args.command == 'undo': q.unlink()  # both
    """
  expect mismarked(with_parser(source)) == []
}

test "a subcommand's default can turn its parent's option off" {
  source = """
    parser.add_argument('--dry-run', action='store_true')
    main = argparse.ArgumentParser(parents=[parser], add_help=False)
    main.add_subparsers().add_parser('tidy', parents=[parser], add_help=False)
    if not main.parse_args().dry_run: p.unlink()  # both
    """
  expect mismarked(with_parser(source)) == []
}

test "what argparse calls is followed" {
  source = """
    def folder(name):
        os.makedirs(name)  # both
    parser.add_argument('--out', type=folder)
    parser.add_argument('--log', type=argparse.FileType('w'))  # both
    parser.add_argument('--list', type=argparse.FileType('r'))
    parser.add_argument('--odd', action=folder)  # ?
    parser.add_argument_group(argument_default=True)  # ?
    """
  expect mismarked(with_parser(source)) == []
}

test "the option is carried through vars" {
  source = """
    def main(dry_run=False):
        if not dry_run: p.unlink()  # real
    parser.add_argument('--dry-run', action='store_true')
    args = parser.parse_args()
    main(**vars(args))
    vars(args)['dry_run'] = False  # ?
    args.dry_run = False  # ?
    """
  expect mismarked(with_parser(source)) == []
}

test "an argument that takes the rest of the command line may swallow the option" {
  source = """
    parser.add_argument('--dry-run', action='store_true')
    parser.add_argument('{each("files", "--files")}', nargs=COUNT)
    if not parser.parse_args().dry_run: p.unlink()  # MARK
    """
  for count in ["argparse.REMAINDER", "argparse.PARSER", "'...'", "input()"] {
    expect mismarked(with_parser(source.replace("COUNT", count).replace("MARK", "both"))) == []
  }

  for count in ["argparse.ONE_OR_MORE", "argparse.ZERO_OR_MORE", "argparse.OPTIONAL", "'*'", "2"] {
    expect mismarked(with_parser(source.replace("COUNT", count).replace("MARK", "real"))) == []
  }
}

test "a subcommand may swallow its parent's option" {
  source = """
    parser.add_argument('--dry-run', action='store_true')
    parser.add_subparsers().add_parser('tidy').add_argument('files', nargs=argparse.REMAINDER)
    if not parser.parse_args().dry_run: p.unlink()  # both
    """
  expect mismarked(with_parser(source)) == []
}

test "parse_known_args ignores the option on the wrong side of a subcommand" {
  source = """
    tidy = parser.add_subparsers(dest='command', required=True).add_parser('tidy')
    {each("parser", "tidy")}.add_argument('--dry-run', action='store_true')
    if not parser.parse_args().dry_run: p.unlink()  # real
    if not parser.parse_known_args()[0].dry_run: p.unlink()  # both
    """
  expect mismarked(with_parser(source)) == []
}

test "a subcommand may take the option for an abbreviation of its own" {
  source = """
    parser.add_argument('--dry-run', action='store_true')
    parser.add_argument('--dry-run-log')
    tidy = parser.add_subparsers().add_parser('tidy')
    tidy.add_argument('-d')
    if not parser.parse_args().dry_run: p.unlink()  # real
    tidy.add_argument('--dry-run-report', action='store_true')
    if not parser.parse_args().dry_run: p.unlink()  # both
    """
  expect mismarked(with_parser(source)) == []
}

test "the option may be declared in either of two ways" {
  source = """
    if maybe: parser.add_argument('--dry-run', action='store_false')
    else: parser.add_argument('--dry-run', action='store_true')
    if not parser.parse_args().dry_run: p.unlink()  # both
    """
  expect mismarked(with_parser(source)) == []
  honest = source.replace("store_false", "store_true").replace("# both", "# real")
  expect mismarked(with_parser(honest.replace("parse_args()", "parse_known_args()[0]"))) == []
}

test "an option that's declared under a condition may not be there" {
  source = """
    if maybe: parser.add_argument('--dry-run', action='store_true')
    if not getattr(parser.parse_args(), 'dry_run', False): p.unlink()  # real
    if not getattr(parser.parse_known_args()[0], 'dry_run', False): p.unlink()  # both
    """
  expect mismarked(with_parser(source)) == []
}

test "a default that's set under a condition may leave the one before it" {
  source = """
    parser.add_argument('--dry-run', action='store_true')
    tidy = parser.add_subparsers(required=True).add_parser('tidy')
    if maybe: tidy.add_argument('--keep', action='store_const', const=1, default=1)
    tidy.add_argument('--yes', dest='keep', action='store_const', const=1, default=0)
    if not getattr(parser.parse_args(), 'keep', 1): p.unlink()  # both
    """
  expect mismarked(with_parser(source)) == []
}

test "a parser has its parent's subcommands, and their destination" {
  source = """
    parser.add_subparsers(dest='command').add_parser('wipe')
    main = argparse.ArgumentParser(parents=[parser], add_help=False)
    if getattr(main.parse_args(), 'command', None) == 'wipe': p.unlink()  # both
    """
  expect mismarked(with_parser(source)) == []
}

test "a default that one subcommand sets reaches the others that share the option" {
  source = """
    common = argparse.ArgumentParser(add_help=False)
    common.add_argument('--dry-run', action='store_true')
    common.add_argument('--keep', action='store_const', const=1, default=1)
    argparse.ArgumentParser(parents=[common]).set_defaults(keep=0)
    if not argparse.ArgumentParser(parents=[common]).parse_args().keep: p.unlink()  # both
    """
  expect mismarked(with_parser(source)) == []
}

test "a positional argument may undo the option" {
  source = """
    parser.add_argument('--dry-run', dest='mode', action='store_const', const='show')
    parser.add_argument('mode', nargs='?', default='go')
    if parser.parse_args().mode == 'go': p.unlink()  # both
    """
  expect mismarked(with_parser(source)) == []
}

test "a default that's a text is converted, wherever it's set" {
  source = """
    parser.add_argument('--dry-run', type=int, default='1')
    parser.set_defaults(dry_run='0')
    if not parser.parse_args().dry_run: p.unlink()  # both
    """
  expect mismarked(with_parser(source)) == []
}

test "a parent that's chosen by a condition may not bring the option" {
  source = """
    parser.add_argument('--dry-run', action='store_true')
    plain = argparse.ArgumentParser(add_help=False)
    chosen = argparse.ArgumentParser(parents=[parser if maybe else plain], add_help=False)
    if not getattr(chosen.parse_known_args()[0], 'dry_run', False): p.unlink()  # both
    both = argparse.ArgumentParser(parents=[parser, plain], add_help=False)
    if not getattr(both.parse_known_args()[0], 'dry_run', False): p.unlink()  # real
    """
  expect mismarked(with_parser(source)) == []
}

test "subcommands that are added under a condition may have no destination" {
  source = """
    if maybe: parser.add_subparsers(dest='command')
    if getattr(parser.parse_args(), 'command', 'wipe'): p.unlink()  # both
    """
  expect mismarked(with_parser(source)) == []
}

test "an argument that's declared after a generator was made may be seen by it" {
  source = """
    parsed = (parser.parse_args() for _ in 'a')
    parser.add_argument('--wipe', default=True)  # ?
    """
  expect mismarked(with_parser(source)) == []
}
