// A Python script as a small tree. syntax.py reads it with Python's ast module, and rewrites the
// rarer constructs in terms of the ones here.
//
// Nodes refer to each other by position, since a deep tree can't be passed from Python.

pub type ExpressionId = Size
pub type StatementId = Size
pub type ScopeId = Size
pub type Block = List<StatementId>

pub data Script {
  lines: List<Text>,
  expressions: List<Expression>,
  statements: List<Statement>,
  scopes: List<Scope>,
  top: ScopeId,
  builtins: Set<Text>,             // the names that Python defines for every script
  discarded: Set<ExpressionId>,    // the calls and generator expressions whose results aren't used
  built: Map<ExpressionId, Text>,  // the comprehensions that run at once, and their types' names
}

pub data Expression { line: Size, form: Form }

pub type Form =
  | nothing  // None
  | bool(Bool)
  | whole(Int)
  | text(Text)
  | plain(Text)  // any other constant, as Python would write it
  | opaque       // a value of which nothing is known, such as what a pattern captures
  | variable(Text)
  | named(Text, ExpressionId)  // name := value
  | imported(Text)
  | attribute(ExpressionId, Text)
  | subscript(ExpressionId, ExpressionId)
  | sliced(ExpressionId, List<ExpressionId>)  // the bounds are start, stop and step
  | call(ExpressionId, List<Argument>)
  | negation(ExpressionId)
  | both(ExpressionId, ExpressionId)
  | either(ExpressionId, ExpressionId)
  | choice(test: ExpressionId, yes: ExpressionId, no: ExpressionId)
  | comparison(Comparison, ExpressionId, ExpressionId)
  | operation(symbol: Text, operands: List<ExpressionId>)  // an f-string's symbol is "f"
  | tuple(List<ExpressionId>)
  | list(List<ExpressionId>)
  | set(List<ExpressionId>)
  | starred(ExpressionId)
  | mapping(List<Entry>)
  | function(ScopeId)
  | class_body(ScopeId, List<Argument>)
  | yields(ExpressionId)
  | item_of(ExpressionId)
  | last_of(List<ExpressionId>)  // evaluates them all
  | unsupported(Text)

pub type Comparison = equal | same | inside | ordered(operator: Text)
pub type Passing = by_position | by_keyword(Text) | spread | spread_keywords
pub data Argument { passing: Passing, value: ExpressionId }
pub data Entry { key: ExpressionId?, value: ExpressionId }  // `**other` has no key

pub data Statement { line: Size, step: Step }

pub type Step =
  | evaluate(ExpressionId)
  | assign(targets: List<ExpressionId>, value: ExpressionId)
  | delete(ExpressionId)
  | branch(test: ExpressionId, yes: Block, no: Block)
  | repeat(test: ExpressionId, body: Block, otherwise: Block)
  | for_each(target: ExpressionId, source: ExpressionId, body: Block, otherwise: Block)
  | attempt(body: Block, handlers: List<Handler>, otherwise: Block)
  | protect(body: Block, cleanup: Block)                               // try … finally
  | manage(manager: ExpressionId, target: ExpressionId?, body: Block)  // with
  | returns(ExpressionId)
  | raises(ExpressionId)
  | breaks
  | continues

// A bare `except` has the type BaseException.
pub data Handler { line: Size, types: List<Text>, body: Block }

// A comprehension is a generator that's called at once, and an async function counts as one too.
pub type ScopeKind = top | function | generator | class_body

pub data Scope {
  name: Text,
  kind: ScopeKind,
  parameters: List<Parameter>,
  body: Block,
  locals: Set<Text>,
  captured: Set<Text>,     // the locals that inner scopes may use
  globals: Set<Text>,      // the names in its `global` statements
  annotated: List<Text>,   // a class's annotated names, which a dataclass takes as its fields
  initialized: Set<Text>,  // the attributes that a class's own __init__ sets before any can be read
}

pub type ParameterKind = positional | ordinary | keyword | rest | rest_keywords
pub data Parameter { name: Text, kind: ParameterKind, fallback: ExpressionId? }

pub data Unreadable { line: Size?, message: Text }

pub port Syntax {
  parse(source: [u8]) readonly -> Script fails Unreadable
}

pub fn Script.expression(self, id: ExpressionId) -> read Expression { @expressions[id] }
