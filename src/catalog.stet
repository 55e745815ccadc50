// What the checker knows about Python's libraries. Anything that isn't listed here is unrecognized.
//
// A wrong entry can make a harmful script look clean. Before you add one, check that it changes no
// file, that it calls none of its arguments unless it's listed as `consults`, and that no harmless
// method below can change a file through its result. test/catalog.py tries each entry that it can,
// and one that changes files needs a use in catalog.tests too.
import ./wording { Action }

// A method's receiver counts as its first argument.
pub type Behavior =
  | data        // not a call, but ordinary data
  | computes    // returns new ordinary data
  | consults    // the same, but it may call its arguments, or their methods
  | falls_back  // it consults, and may give back its `default`, by itself or as an item
  | inspects    // changes nothing, but may return anything
  | tests       // returns True or False
  | converts_to_bool
  | same_name  // returns another spelling of its first argument
  | pads       // the same, unless it adds letters or digits
  | asks       // returns what the user types
  | locates(Locator)
  | operates  // acts like an operator, so it may return what a class's own method does
  | handle    // returns an object whose methods are listed under "NAME()"
  | replaces  // renames a path, but only makes a new text or date
  | method(Method)
  | collects(Collector)
  | schedules  // calls its first argument later with the others, and returns a list of the result
  | wraps      // returns its argument
  | reflects(Reflection)
  | makes_parser
  | exits
  | prints
  | logs
  | gets_logger
  | makes_log_handler
  | configures_logs
  | opens(file_parameter: Text, mode_position: Size)
  | changes(Action, file_parameters: Text)  // _ stands for a parameter that isn't a file

// An operation on paths, which returns ordinary data.
pub type Locator =
  | join
  | name
  | parent
  | absolute
  | relative
  | with_name
  | restyled  // another name in the same folder, which is made from the old one
  | working_folder
  | change_folder
  | home
  | split
  | split_extension
  | split_text
  | list_names
  | list_paths
  | glob(is_method: Bool)
  | recursive_glob
  | walk  // it may call its arguments, like one that `consults`

// A method of lists, sets, dicts or texts.
pub type Method =
  | append
  | insert
  | extend
  | remove
  | reorder
  | get
  | pop
  | set_default
  | keys
  | values
  | items
  | duplicate
  | join
  | format

pub type Collector =
  | listing
  | iterate
  | sort_in_place
  | chain
  | enumerate
  | zip
  | map
  | filter
  | pick
  | next
  | sum
  | dict
  | default_dict
  | counter

pub type Reflection =
  | property
  | static_method
  | class_method
  | dataclass
  | field
  | named_tuple
  | super
  | vars
  | get_attribute
  | set_attribute

// Each row has a behavior, a prefix, and the names that follow the prefix. A row with the prefix
// "." lists methods and attributes of ordinary data.
const changing: List<(Behavior, Text, Text)> = [
  (:changes(:rename, "src dst"), "", "os.rename os.replace shutil.move"),
  (:changes(:rename, "old new"), "", "os.renames"),
  (:changes(:rename, "self target"), ".", "rename move"),
  (:changes(:rename, "self target_dir"), ".", "move_into"),
  (:replaces, ".", "replace"),
  (:changes(:duplicate, "src dst"), "shutil.", "copy copy2 copyfile copytree"),
  (:changes(:duplicate, "self target_dir"), ".", "copy_into"),
  (:changes(:delete, "path"), "", "os.remove os.unlink os.rmdir shutil.rmtree"),
  (:changes(:delete, "name"), "", "os.removedirs"),
  (:changes(:delete, "paths"), "", "send2trash.send2trash"),
  (:changes(:delete, "self"), ".", "unlink rmdir"),
  (:changes(:make_folder, "path"), "", "os.mkdir"),
  (:changes(:make_folder, "name"), "", "os.makedirs"),
  (:changes(:make_folder, "self"), ".", "mkdir"),
  (:changes(:make_folder, ""), "tempfile.", "mkdtemp TemporaryDirectory"),
  (:changes(:write, ""), "tempfile.", "mkstemp TemporaryFile NamedTemporaryFile"),
  (:changes(:write, "path"), "os.", "truncate mkfifo mknod"),
  (:changes(:write, "base_name"), "shutil.", "make_archive"),
  (:changes(:write, "_ extract_dir"), "shutil.", "unpack_archive"),
  (:changes(:write, "filename"), "logging.", "FileHandler handlers.RotatingFileHandler"),
  (:changes(:write, "_ image"), "piexif.", "insert transplant"),
  (:changes(:write, "src"), "piexif.", "remove"),
  (:changes(:write, "self"), ".", "write_text write_bytes touch"),
  (:changes(:write, "_ fp"), ".", "save"),
  (:changes(:link, "src dst"), "os.", "link symlink"),
  (:changes(:link, "self target"), ".", "symlink_to hardlink_to link_to"),
  (:changes(:restamp, "path"), "", "os.utime os.chmod os.chown os.lchown shutil.chown"),
  (:changes(:restamp, "_ dst"), "shutil.", "copystat copymode"),
  (:changes(:restamp, "self"), ".", "chmod lchmod"),
  (:opens("file", 1), "", "builtins.open io.open"),
  (:opens("filename", 1), "", "codecs.open"),
  (:opens("self", 1), "", ".open"),
]

const talking: List<(Behavior, Text, Text)> = [
  (:prints, "", "builtins.print sys.stdout.write sys.stderr.write tqdm.tqdm.write"),
  (:computes, "", "sys.stdout.flush sys.stderr.flush sys.stdout.isatty"),
  (:asks, "", "builtins.input"),
  (:logs, "logging.", "debug info warning error exception critical"),
  (:configures_logs, "", "logging.basicConfig"),
  (:gets_logger, "", "logging.getLogger"),
  (:makes_log_handler, "", "logging.StreamHandler"),
  (:consults, "", "logging.Formatter"),
  (:consults, ".", "setFormatter setLevel"),
  (:exits, "", "sys.exit os._exit builtins.exit builtins.quit"),
]

const harmless: List<(Behavior, Text, Text)> = [
  (:same_name, "builtins.", "str repr format"),
  (:computes, "builtins.", "len int float range chr ord hex hash id bytes object"),
  (:computes, "builtins.", "Exception ValueError TypeError KeyError RuntimeError SystemExit"),
  (:computes, "builtins.", "OSError IOError FileNotFoundError FileExistsError PermissionError"),
  (:computes, "builtins.", "NotADirectoryError NotImplementedError KeyboardInterrupt"),
  (:tests, "builtins.", "any all isinstance hasattr callable"),
  (:converts_to_bool, "builtins.", "bool"),
  (:operates, "builtins.", "abs round divmod pow"),
  (:data, "os.", "environ sep linesep name curdir pardir path.sep path.curdir path.pardir"),
  (:data, "sys.", "stdin platform version version_info maxsize"),
  (:data, "string.", "ascii_letters ascii_lowercase ascii_uppercase digits punctuation whitespace"),
  (:computes, "os.", "stat lstat getpid cpu_count readlink"),
  (:falls_back, "", "os.getenv .groups .groupdict"),
  (:tests, "os.", "access path.exists path.lexists path.isfile path.isdir path.islink"),
  (:tests, "os.path.", "isabs samefile"),
  (:computes, "os.path.", "getmtime getctime getatime getsize commonpath"),
  (:same_name, "os.path.", "normpath normcase expanduser"),
  (:same_name, "", "os.fspath shlex.quote glob.escape"),
  (:computes, "", "fnmatch.filter shutil.which shutil.disk_usage shutil.get_terminal_size"),
  (:tests, "", "fnmatch.fnmatch fnmatch.fnmatchcase filecmp.cmp"),
  (:computes, "re.", "compile match fullmatch search findall finditer split escape"),
  (:consults, "", "re.sub re.subn .sub .subn"),
  (:computes, "datetime.", "datetime date time timedelta timezone date.today date.fromtimestamp"),
  (:computes, "datetime.datetime.", "now today utcnow strptime fromtimestamp utcfromtimestamp"),
  (:computes, "datetime.datetime.", "fromisoformat strftime"),
  (:data, "datetime.", "timezone.utc datetime.min datetime.max"),
  (
    :computes,
    "time.",
    "time monotonic perf_counter sleep strftime strptime localtime gmtime mktime",
  ),
  (:computes, "", "hashlib.md5 hashlib.sha1 hashlib.sha256 hashlib.blake2b uuid.uuid4"),
  (:computes, "", "unicodedata.normalize unicodedata.combining mimetypes.guess_type struct.unpack"),
  (:computes, "", "math.log10 random.randint textwrap.dedent platform.system"),
  (:handle, "", "contextlib.suppress"),
  (:computes, "contextlib.suppress().", "__enter__ __exit__"),
  (:computes, "", "colorama.init traceback.format_exc"),
  (:consults, "", "itertools.count json.load json.loads json.dump json.dumps"),
  (:consults, "csv.", "reader writer DictReader DictWriter"),
  (:consults, "", "PIL.Image.open exifread.process_file piexif.load"),
]

const locating: List<(Behavior, Text, Text)> = [
  (:locates(:join), "", "os.path.join pathlib.Path pathlib.PurePath .joinpath"),
  (:locates(:name), "", "os.path.basename"),
  (:locates(:parent), "", "os.path.dirname"),
  (:locates(:absolute), "", "os.path.abspath os.path.realpath .resolve .absolute"),
  (:locates(:relative), "", "os.path.relpath .relative_to"),
  (:locates(:with_name), ".", "with_name"),
  (:locates(:restyled), ".", "with_suffix with_stem"),
  (:locates(:working_folder), "", "os.getcwd pathlib.Path.cwd"),
  (:locates(:change_folder), "", "os.chdir"),
  (:locates(:home), "", "pathlib.Path.home"),
  (:locates(:split), "", "os.path.split"),
  (:locates(:split_extension), "", "os.path.splitext"),
  (:locates(:split_text), ".", "split rsplit"),
  (:locates(:list_names), "", "os.listdir"),
  (:locates(:list_paths), "", "os.scandir .iterdir"),
  (:locates(:glob(is_method: false)), "glob.", "glob iglob"),
  (:locates(:glob(is_method: true)), ".", "glob"),
  (:locates(:recursive_glob), ".", "rglob"),
  (:locates(:walk), "", "os.walk .walk"),
]

const collecting: List<(Behavior, Text, Text)> = [
  (:collects(:listing), "builtins.", "list tuple set frozenset sorted reversed"),
  (:collects(:listing), "", "collections.deque itertools.islice tqdm.tqdm"),
  (:collects(:listing), "concurrent.futures.", "as_completed"),
  (:collects(:iterate), "builtins.", "iter"),
  (:collects(:sort_in_place), ".", "sort"),
  (:collects(:chain), "itertools.", "chain"),
  (:collects(:enumerate), "builtins.", "enumerate"),
  (:collects(:zip), "builtins.", "zip"),
  (:collects(:map), "", "builtins.map concurrent.futures.ThreadPoolExecutor().map"),
  (:collects(:filter), "builtins.", "filter"),
  (:collects(:pick), "builtins.", "min max"),
  (:collects(:next), "builtins.", "next"),
  (:collects(:sum), "builtins.", "sum"),
  (:collects(:dict), "", "builtins.dict collections.OrderedDict"),
  (:collects(:default_dict), "collections.", "defaultdict"),
  (:collects(:counter), "collections.", "Counter"),
  (:handle, "", "concurrent.futures.ThreadPoolExecutor functools.wraps"),
  (:handle, "operator.", "itemgetter attrgetter"),
  (:inspects, "", "operator.itemgetter() operator.attrgetter() builtins.type"),
  (:schedules, "", "atexit.register concurrent.futures.ThreadPoolExecutor().submit"),
  (:collects(:next), ".", "result"),
  (:wraps, "", "functools.wraps()"),
]

// The decorator that dataclass(repr=False) returns.
pub const dataclass_without_repr = "dataclasses.dataclass(repr=False)"

const reflecting: List<(Behavior, Text, Text)> = [
  (:reflects(:property), "builtins.", "property"),
  (:reflects(:static_method), "builtins.", "staticmethod"),
  (:reflects(:class_method), "builtins.", "classmethod"),
  (:reflects(:super), "builtins.", "super"),
  (:reflects(:get_attribute), "builtins.", "getattr"),
  (:reflects(:set_attribute), "builtins.", "setattr"),
  (:reflects(:dataclass), "dataclasses.", "dataclass"),
  (:reflects(:dataclass), "", dataclass_without_repr),
  (:reflects(:field), "dataclasses.", "field"),
  (:reflects(:named_tuple), "collections.", "namedtuple"),
  (:reflects(:vars), "builtins.", "vars"),
  (:makes_parser, "argparse.", "ArgumentParser"),
  (:opens("file", 0), "argparse.", "FileType"),
  (:computes, "argparse.", "ArgumentTypeError"),
  (
    :data,
    "argparse.",
    "RawTextHelpFormatter RawDescriptionHelpFormatter ArgumentDefaultsHelpFormatter",
  ),
  (:wraps, "abc.", "abstractmethod"),
]

// A file that's open for writing came from a call that was reported, so `write` adds nothing new.
const ordinary_members: List<(Behavior, Text, Text)> = [
  (:data, ".", "name path"),
  (:data, ".", "stem suffix suffixes parent parents parts size width height mode info printable"),
  (:data, ".", "st_mtime st_ctime st_atime st_birthtime st_size st_mode st_ino st_mtime_ns"),
  (:data, ".", "year month day hour minute second microsecond days seconds"),
  (:same_name, ".", "expanduser as_posix"),
  (:pads, ".", "ljust rjust center"),
  (:computes, ".", "stat lstat read_text read_bytes"),
  (:tests, ".", "exists is_file is_dir is_symlink is_absolute is_relative_to"),
  (:consults, ".", "samefile"),
  (:tests, ".", "startswith endswith isdigit isalpha isalnum isupper islower isspace"),
  (:computes, ".", "lower upper casefold title capitalize strip lstrip rstrip zfill encode decode"),
  (:computes, ".", "splitlines partition rpartition removeprefix removesuffix"),
  (:computes, ".", "find rfind index count translate"),
  (:method(:reorder), ".", "reverse"),
  (:operates, ".", "union intersection difference"),
  (:method(:append), ".", "append appendleft add"),
  (:method(:insert), ".", "insert"),
  (:method(:extend), ".", "extend update"),
  (:method(:remove), ".", "remove discard clear"),
  (:method(:get), ".", "get"),
  (:method(:pop), ".", "pop popleft"),
  (:method(:set_default), ".", "setdefault"),
  (:method(:keys), ".", "keys"),
  (:method(:values), ".", "values"),
  (:method(:items), ".", "items most_common"),
  (:method(:duplicate), ".", "copy"),
  (:method(:join), ".", "join"),
  (:method(:format), ".", "format"),
  (:computes, ".", "match fullmatch search findall finditer group start end span"),
  (:computes, ".", "strftime strptime isoformat timestamp date time astimezone total_seconds"),
  (:computes, ".", "read readline readlines seek tell close flush digest hexdigest"),
  (:computes, ".", "set_description set_postfix write writelines writerow writerows writeheader"),
  (:computes, ".", "getexif _getexif get_ifd verify"),
]

fn index_rows(rows: [(Behavior, Text, Text)]) -> Map<Text, Behavior> {
  var by_name = Map<Text, Behavior>()
  for (behavior, prefix, names) in rows {
    for name in names.words() {
      if by_name.put(prefix + name, behavior) is not none { panic("{name} is listed twice") }
    }
  }

  by_name
}

const behaviors: Map<Text, Behavior> =
  index_rows(changing + talking + harmless + locating + collecting + reflecting + ordinary_members)

// Importing any other module runs code that the checker hasn't seen.
const modules = """
  __future__ abc argparse atexit base64 bisect builtins calendar codecs collections collections.abc
  concurrent concurrent.futures configparser contextlib copy csv dataclasses datetime difflib enum
  errno filecmp fnmatch functools getopt glob hashlib heapq imghdr io itertools json locale logging
  logging.handlers math mimetypes multiprocessing operator optparse os os.path pathlib pickle platform
  pprint queue random re shlex shutil signal sqlite3 stat string struct subprocess sys tarfile
  tempfile textwrap threading time traceback typing unicodedata uuid warnings zipfile zlib
  PIL PIL.ExifTags PIL.Image colorama exifread piexif send2trash tqdm
  """

pub fn is_known_module(name: Str) -> Bool { modules.words().has(name) }

pub fn library_behavior(dotted_name: Str) -> Behavior? {
  if behaviors.get(dotted_name) is some(behavior) { return behavior }

  // By convention, a name such as re.IGNORECASE is a constant.
  last = dotted_name.cut_last('.').1 else ""
  is_constant = last != last.lower_ascii() and last == last.upper_ascii()
  if is_constant and is_known_module(dotted_name.cut('.').0) { :data } else { none }
}

// The constants whose values matter. Any other is just ordinary data.
pub table constant_text(dotted_name: Str) -> Str? {
  "argparse.OPTIONAL"     => "?"
  "argparse.ZERO_OR_MORE" => "*"
  "argparse.ONE_OR_MORE"  => "+"
  else                    => none
}

// Python's logging hides anything below a warning, until it's told otherwise.
pub const usual_log_level = 30

pub table log_level(name: Str) -> Int? {
  "NOTSET"              => 0
  "DEBUG"               => 10
  "INFO"                => 20
  "WARNING" or "WARN"   => 30
  "ERROR"               => 40
  "CRITICAL" or "FATAL" => 50
  else                  => none
}

pub fn is_exception(dotted_name: Str) -> Bool {
  dotted_name.starts_with("builtins.")
    and (dotted_name.ends_with("Error") or dotted_name.ends_with("Exception"))
}

pub fn member_behavior(name: Str) -> Behavior? { behaviors.get(".{name}") }

// Returns the method's name for one that's reached through its class, as in Path.unlink(photo).
pub fn unbound_method(dotted_name: Str) -> Str? {
  dotted_name.strip_prefix("pathlib.Path.") else dotted_name.strip_prefix("builtins.str.")
}

// Whether it's harmless to set this attribute of a library's object to plain data.
pub fn is_setting(attribute: Str) -> Bool {
  attribute is "MAX_IMAGE_PIXELS" | "LOAD_TRUNCATED_IMAGES" | "propagate" | "required"
}

// Whether a call that doesn't consult its arguments may still call this method of one, as dict()
// does `keys`.
pub fn is_protocol_method(name: Str) -> Bool { name is "keys" | "getMessage" }

pub fn is_read_only_mode(mode: Str) -> Bool { mode.bytes.all(letter => letter is 'r' | 'b' | 't') }

// "rename".upper() still says rename, but the files in a folder named "backup" don't say backup.
pub fn keeps_words(operation: Str) -> Bool {
  operation is ".upper" | ".lower" | ".title" | ".capitalize" | ".strip" | ".format" | "join" | "%"
}

// Whether the destination may be a folder, in which the file then keeps its name.
pub fn takes_folder(call: Str) -> Bool {
  call is "shutil.move" | "shutil.copy" | "shutil.copy2" | ".move_into" | ".copy_into"
}

pub fn needs_folder(call: Str) -> Bool { call is ".move_into" | ".copy_into" }

// Whether one more parameter, `new_file`, may name a file to write in place of the one that's read.
pub fn takes_new_file(call: Str) -> Bool { call.starts_with("piexif.") }

pub fn makes_symbolic_link(call: Str) -> Bool { call is "os.symlink" | ".symlink_to" }

pub fn has_destination_first(call: Str) -> Bool { call is ".symlink_to" | ".hardlink_to" }

// Most operations may give a text with folders in it just if they're given one. One name is a
// number, a date or a picture's tag, which a message doesn't show as a file.
pub type Shape = like_inputs | one_name | any_path

pub fn shape_of(operation: Str) -> Shape {
  match operation {
    "builtins.input" | "os.getenv" | "os.readlink" | ".read_text" => :any_path
    "builtins.open" | "io.open" | "codecs.open" | ".open" => :any_path
    "builtins.len" | "builtins.int" | "builtins.float" | ".count" | ".index" | ".hexdigest" =>
      :one_name
    ".stat" | ".lstat" | "os.stat" | "os.lstat" | "os.path.getsize" | "shutil.disk_usage" =>
      :one_name
    "os.path.getmtime" | "os.path.getctime" | "os.path.getatime" => :one_name
    "PIL.Image.open" | "exifread.process_file" | "piexif.load" => :one_name
    "time.strftime" | "datetime.datetime.strftime" => :like_inputs
    else => if operation.cut('.').0 is "time" | "datetime" { :one_name } else { :like_inputs }
  }
}

// Whether an input's slashes and backslashes are only sought or are escapes, and make no folders.
pub fn is_pattern(operation: Str, position: Size, literal: Str?) -> Bool {
  if operation is "re.sub" | "re.subn" | ".sub" | ".subn" and position == 1 {
    return literal?.has('/') == false
  }

  if operation.starts_with("re.") { return position == 0 }
  position == 1
    and operation is ".replace" | ".split" | ".rsplit" | ".strip" | ".lstrip" | ".rstrip"
}

// Whether the result shows the files that it's given, in a text or by another of their paths.
pub fn spells(operation: Str) -> Bool {
  operation is "f" | "spec" | "str" | "repr" | "+" | "%" | "/" | ".name" | ".path"
    or behaviors.get(operation) is some(
      :same_name
        | :pads
        | :method(:join | :format)
        | :locates(:join | :name | :absolute | :relative)
    )
}

pub fn returns_list(call: Str) -> Bool {
  call is "os.listdir" | "glob.glob" | "fnmatch.filter" | ".split" | ".splitlines" | ".readlines"
}

// Whether it may raise an error, short of a mistake in the script.
pub fn may_fail(call: Str) -> Bool {
  match behaviors.get(call) else return true {
    :prints | :logs | :gets_logger | :exits | :converts_to_bool | :wraps | :handle => false
    :method(:append | :extend | :get | :set_default | :keys | :values | :items) => false
    :collects(:listing | :enumerate | :zip | :chain) => call == "builtins.sorted"
    else => call is not "builtins.str" | "builtins.repr" | "builtins.len" and not is_exception(call)
  }
}

pub fn is_quiet_option(flag: Str) -> Bool { flag is "--quiet" | "-q" }

// Whether its result can be gone through only once.
pub fn returns_iterator(call: Str) -> Bool {
  match behaviors.get(call) else return false {
    :collects(:iterate | :chain | :enumerate | :zip | :filter) | :opens(_, _) => true
    :locates(:list_paths | :glob(is_method: true) | :recursive_glob | :walk) => true
    else => call is "builtins.map" | "builtins.reversed" | "itertools.islice" | "itertools.count"
      or call is "glob.iglob" | "csv.reader" | "csv.DictReader" | "re.finditer" | ".finditer"
  }
}

// Returns whether it gets to the end of an iterator that it's given, or none if it leaves one
// alone.
pub fn goes_through_arguments(call: Str) -> Bool? {
  match try behaviors.get(call) {
    _ if call == "tqdm.tqdm" => none
    :collects(:zip | :next) | :tests | :computes | :consults => false
    :collects(_) | :method(:join) => call != "itertools.islice"
    else => none
  }
}

// Whether it may give another answer each time, though the same in both runs.
pub fn is_of_the_moment(call: Str) -> Bool {
  call is "builtins.input" | ".read" | ".readline" | ".readlines"
    or call.cut_last('.').1 is some("now" | "today" | "utcnow" | "monotonic" | "perf_counter")
    or call == "time.time"
}

pub fn is_random(call: Str) -> Bool {
  call is "random.randint" | "uuid.uuid4" | "builtins.hash" | "builtins.id"
}

pub fn joins_paths(operation: Str) -> Bool {
  operation == "/" or behaviors.get(operation) is some(:locates(:join))
}

// Whether its result is false only if it's None.
pub fn returns_match(call: Str) -> Bool {
  call.trim_prefix("re") is ".match" | ".fullmatch" | ".search"
}

// Whether it gives another path for the same file.
pub fn keeps_path(operation: Str) -> Bool {
  if operation is "builtins.format" | "builtins.repr" { return false }
  operation == "str" or behaviors.get(operation) is some(:same_name | :locates(:absolute))
}
