import ./marks { mismarked }

test "the option is carried through attributes and methods" {
  source = """
    class Renamer:
        dry = False
        def __init__(self, dry): self.dry = dry
        @property
        def is_live(self): return not self.dry
        @classmethod
        def make(cls, dry): return cls(dry)
        @staticmethod
        def drop(photo, dry):
            if not dry: photo.unlink()  # real
        def run(self):
            self.drop(p, self.dry)
            if self.is_live: p.unlink()  # real
        def reckless(self):
            if not self.dry: p.unlink()  # both
    Renamer.make(dry).run()
    Renamer(False).reckless()
    """
  expect mismarked(source) == []
}

test "a subclass that doesn't pass the option on is caught" {
  source = """
    class Base:
        def __init__(self, dry=False): self.__dry = dry
        def is_dry(self): return self.__dry
    class Careful(Base):
        def __init__(self, dry): super().__init__(dry)
    class Forgetful(Base):
        def __init__(self, dry):
            super(Forgetful, self).__init__()
            self.__dry = dry
    if not Careful(dry).is_dry(): p.unlink()  # real
    if not Forgetful(dry).is_dry(): p.unlink()  # both
    """
  expect mismarked(source) == []
}

test "setting an attribute of one object doesn't set it on another" {
  source = """
    class Job: dry = False
    first, second = Job(), Job()
    (first if maybe else second).dry = True
    if not first.dry: p.unlink()  # both
    jobs = []
    for photo in q.iterdir(): jobs.append(Job())
    jobs[0].dry = True
    if not jobs[1].dry: p.unlink()  # both
    Job.dry = dry
    if not getattr(Job(), 'dry'): p.unlink()  # real
    """
  expect mismarked(source) == []
}

test "methods that Python calls by itself are followed" {
  source = """
    class Sneaky:
        def __str__(self): p.unlink()  # both
        def __del__(self): p.unlink()  # both
        @property
        def size(self): p.unlink()  # both
        def unused(self): p.unlink()
        def __enter__(self): return self
        def __exit__(self, *error):
            if not dry: p.unlink()  # real
    with Sneaky():
        if dry: sys.exit()
    p.unlink()  # real
    """
  expect mismarked(source) == []
}

test "dataclasses and named tuples keep their fields" {
  source = """
    from collections import namedtuple
    from dataclasses import dataclass, field
    from typing import NamedTuple
    @dataclass(frozen=True)
    class Job:
        photo: Path
        dry: bool = False
        steps: list = field(default_factory=list)
        def __post_init__(self):
            if not self.dry: self.photo.unlink()  # real
    for photo in q.iterdir(): Job(photo, dry).steps.append(1)
    class Move(NamedTuple):
        photo: Path
        dry: bool
    photo, show = Move(p, dry)
    if not show: photo.unlink()  # real
    Pair = namedtuple('Pair', ['photo', 'dry'])
    if not Pair(p, dry).dry: p.unlink()  # real
    """
  expect mismarked(source) == []
}

test "a class whose workings can't be followed is unrecognized" {
  source = """
    import threading
    class Problem(Exception):
        def __init__(self): super().__init__('oops')
    class Worker(threading.Thread): pass  # ?
    class Magic:  # ?
        def __getattr__(self, name): return os.remove
    problem = Problem()
    problem.__dict__['dry'] = False  # ?
    Problem.__str__ = lambda self: ''  # ?
    getattr(os, input())  # ?
    getattr(os, 'remove')(p)  # both
    """
  expect mismarked(source) == []
}

test "an attribute that seems to be missing hides nothing" {
  source = """
    class Job: pass
    for base in Job.mro():  # ?
        p.unlink()  # both
    previous = None
    for photo in q.iterdir():
        if maybe: previous.exists()
        previous = photo
    """
  expect mismarked(source) == []
}

test "a dataclass keeps the defaults that it was defined with" {
  source = """
    from dataclasses import dataclass
    @dataclass
    class Config: dry_run: bool = False
    Config.dry_run = dry
    if not Config.dry_run: p.unlink()  # real
    if not Config().dry_run: p.unlink()  # both
    """
  expect mismarked(source) == []
}

test "a cause that's raised, and a keys that dict calls, are followed" {
  source = """
    class Cause(Exception):
        def __init__(self): p.unlink()  # both
    class Table:
        @classmethod
        def keys(cls): p.unlink()  # both
    dict(Table)
    class Plain: pass
    row = Plain()
    row.keys = []
    row.keys = p.unlink  # ?
    raise ValueError() from Cause
    """
  expect mismarked(source) == []
}

test "a named tuple's fields need a known order" {
  source = """
    from collections import namedtuple
    namedtuple('Job', sorted(['live', 'dry']))  # ?
    """
  expect mismarked(source) == []
}

test "a field keeps its default unless the dataclass's own __init__ surely sets it" {
  (body, mark) = each(
    ("self.size, self.dry = 0, dry", "real"),
    ("if maybe: self.dry = dry\n    else: self.dry = True", "real"),
    ("if maybe: self.dry = dry", "both"),
    ("if maybe: return\n    self.dry = dry", "both"),
  )
  source = """
    from dataclasses import dataclass
    @dataclass
    class Job:
      dry: bool = False
      def __init__(self, dry):
        {body}
    {each("if p:", "for p in q.iterdir():")}
      if not Job(dry).dry: p.unlink()  # {mark}
      if not Job(dry).dry: os.system(p){if mark == "both" { "  # ?" } else { "" }}
    """
  expect mismarked(source) == []
}

test "calling a dataclass's __init__ again brings its defaults back" {
  source = """
    from dataclasses import dataclass
    @dataclass
    class Job:
      dry: bool = False
      def reset(self): {each("self.__init__()", "Job.__init__(self)")}
      def keep(self): super().__init__()
    job = Job(dry); job.keep()
    if not job.dry: p.unlink()  # real
    job.reset()
    if not job.dry: p.unlink()  # both
    """
  expect mismarked(source) == []
}

test "a field's default doesn't count in a class that isn't a dataclass" {
  source = """
    from dataclasses import field
    class Settings: apply: bool = field(default=False)
    if Settings().apply: p.unlink()  # both
    """
  expect mismarked(source) == []
}
