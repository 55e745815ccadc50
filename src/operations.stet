// How a `:made` term is worked out: by something of Python's, or by one of the trace's own ideas.
part of terms

pub type Operation =
  // A call, an attribute or an operator, by its name in the catalog or the tree, as in
  // "os.listdir", ".name", "+" or "[]". A module or a constant is one with no inputs.
  | python(Text)
  | option(destination: Text)  // what the user gave for it
  | unknown(serial: Int)       // the same as no other value, even in the other run
  | asked_at(place: Object)    // tells one answer, or one reading of the clock, from the next
  | error                      // what `__exit__` is given

  // Loops and lists
  | carried(version: Int)                 // see `CarriedIn`
  | last                                  // see `Leftover`
  | number                                // see `Numbering`
  | position                              // how far a `zip` has got
  | subset_key                            // see `Terms.subset_key`
  | starred(position: Int, targets: Int)  // how `a, *rest = list` cuts the list

  // Objects
  | instance  // see `Terms.instance`
  | as_of     // see `Dated`
  | moment    // all that some objects hold at one time
  | change    // one that's made through a value that only may be the object
  | changes   // all of those so far
  | edited    // a field that they may have changed
  | items     // what a loop gets from an instance
  | vars      // the attributes of a value that isn't a known object
  | factory   // a dataclass's default, which its one input makes

  // Calls, generators and recursions
  | method                               // a function with its receiver
  | argument(position: Int, name: Text)  // one that's taken from `*list` or `**dict`
  | calls                                // those that a library or a recursion makes of a function
  | results                              // what a library's calls return
  | after_call(site: Int)                // a variable, once a recursive call has returned
  | at_the_end                           // a variable, once the whole recursion has
  | so_far                               // a variable that an unfinished generator sets
  | by_now                               // an iterator's items, once what it reads has changed
  | any_file                             // what such an iterator may change

  // Questions, for `Terms.ask`
  | test(Test)
  | at_most
  | inside
  | comes  // whether a listing has this turn at all
  | kept   // whether a subset has it
  | fails_with(error: Text)
  | is_subclass(error: Text, base: Text)
  | lets_through(level: Int)

  // These are only made after the trace, while paths are compared.
  | piece(Piece, spelling: Text)        // that piece of a path that's spelled so
  | applied(Operation, spelling: Text)  // its result, for inputs that are spelled so
  | without_suffix                      // of a path that isn't spelled yet
  | below_folder                        // the rest of a path that's inside a new folder
  | held_still(serial: Int)             // a value from another turn than the one that's compared

pub type Piece = name | stem | suffix | parent | without_suffix

// The ingredient that it adds to a name, as file_path.stet has them.
pub fn Operation.word(self) -> Text? {
  match self {
    :python(name) => name
    :option(destination) => "option {destination}"

    // These only ever meet a script's own word by chance, which is a known bug in README.md.
    :last | :number | :position | :instance | :moment | :change | :changes => "{self}"
    :edited | :items | :vars | :factory | :method | :calls | :results => "{self}"
    else => none
  }
}

// The rest is for operations whose inputs have different roles. Each has a function that makes its
// term and one that reads it, so that no other code depends on their order.

// What a variable holds as a turn begins, in a loop over `source`. It began as `first`.
pub data CarriedIn { version: Int, source: Term, first: Term, turns: List<Term> }

pub fn Terms.carried_in(edit self, value: CarriedIn) -> Term {
  @make(:particular, :carried(value.version), [value.source, value.first] + value.turns)
}

pub fn Terms.as_carried_in(self, term: Term) -> CarriedIn? {
  :made(_, :carried(version), inputs) = @form(term) else return none
  CarriedIn { version, source: inputs[0], first: inputs[1], turns: copy inputs[2..] }
}

// What a variable holds after such a loop. The turn on which `is_last` is true made it `last`.
pub data Leftover { source: Term, is_last: Term, first: Term, last: Term }

pub fn Terms.leftover(edit self, value: Leftover) -> Term {
  @make(:particular, :last, [value.source, value.is_last, value.first, value.last])
}

pub fn Terms.as_leftover(self, term: Term) -> Leftover? {
  :made(_, :last, [source, is_last, first, last]) = @form(term) else return none
  Leftover { source, is_last, first, last }
}

// The number that `enumerate` gives a turn.
pub data Numbering { source: Term, start: Term, turns: List<Term> }

pub fn Terms.numbering(edit self, value: Numbering) -> Term {
  @make(:particular, :number, [value.source, value.start] + value.turns)
}

pub fn Terms.as_numbering(self, term: Term) -> Numbering? {
  :made(_, :number, inputs) = @form(term) else return none
  Numbering { source: inputs[0], start: inputs[1], turns: copy inputs[2..] }
}

// A value that shares objects, at a `:moment` of theirs.
pub data Dated { value: Term, moment: Term }

pub fn Terms.dated(edit self, dated: Dated) -> Term {
  @make(:spelled, :as_of, [dated.value, dated.moment])
}

pub fn Terms.as_dated(self, term: Term) -> Dated? {
  :made(_, :as_of, [value, moment]) = @form(term) else return none
  Dated { value, moment }
}

// What an instance holds. Each of its fields has a key from `field_key`.
pub fn Terms.instance(edit self, fields: [Term], keys: [Term]) -> Term {
  @make(:spelled, :instance, fields + keys)
}

pub fn Terms.field_key(edit self, name: Str) -> Term { @add(:named(".{name}")) }

pub fn Terms.field_of(self, instance: Term, key: Term) -> Term? {
  :made(_, :instance, inputs) = @form(instance) else return none
  inputs[(try inputs.find(key)) - inputs.size / 2]
}

// The key of a `:subset`, which `how` makes from the list.
pub fn Terms.subset_key(edit self, list: Term, how: Term) -> Term {
  @make(:sealed, :subset_key, [list, how])
}

// The call that made a subset with this key, such as "builtins.sorted".
fn Terms.subset_maker(self, key: Term) -> Str? {
  :made(_, :subset_key, [_, how]) = @form(key) else return none
  if @form(how) is :made(_, :python(name), _) { name } else { none }
}
