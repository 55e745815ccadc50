"""Reads a script with the ast module, and flattens it into the tables of syntax.stet.

Nothing here runs the script, or imports anything that it names.
"""
import ast
import builtins
import importlib.util
import sys
import warnings

from stet import (Argument, Comparison, Entry, Expression, Form, Handler, Parameter, ParameterKind,
                  Passing, Scope, ScopeKind, Script, Statement, Step, Unreadable)

warnings.simplefilter("ignore")  # The parser would print its warnings about the script's style.
sys.setrecursionlimit(5000)  # Each `elif` nests one level deeper.

SYMBOLS = {ast.Add: "+", ast.Div: "/", ast.Mod: "%"}
COMPARISONS = {ast.Eq: Comparison.equal, ast.Is: Comparison.same, ast.In: Comparison.inside}
NEGATED = {ast.NotEq: ast.Eq, ast.IsNot: ast.Is, ast.NotIn: ast.In}


def parse(source):
    try:
        # ast.parse alone accepts scripts that Python refuses, such as a `break` outside a loop.
        compile(source, "script", "exec", dont_inherit=True)
        lines = importlib.util.decode_source(source).split("\n")
        return Reader().script(ast.parse(source), [encodable(line) for line in lines])
    except SyntaxError as error:
        raise Unreadable(error.lineno or None, encodable(error.msg))
    except ValueError as error:
        raise Unreadable(None, encodable(str(error)))
    except (RecursionError, MemoryError):
        raise Unreadable(None, "it's nested too deeply")


def encodable(text):
    return text.encode(errors="replace").decode()


def has_effects(node):
    return any(isinstance(inner, (ast.Call, ast.NamedExpr)) for inner in ast.walk(node))


def initialized_by(definition):
    """The attributes that a class's own __init__ sets on every way, before it reads them or hands its object on."""
    def follow(block, found):
        """Returns those that are set by the end, and whether any that's set later would count too."""
        for step in block:
            nodes = list(ast.walk(step.test if isinstance(step, ast.If) else step))
            harmless = {node.value for node in nodes if isinstance(node, ast.Attribute)
                        and (node.attr in found or isinstance(node.ctx, ast.Store))}
            harmless -= {getattr(node.target, "value", None) for node in nodes if isinstance(node, ast.AugAssign)}
            if any(isinstance(node, ast.Return) or is_own(node) and node not in harmless for node in nodes):
                return found, False
            if isinstance(step, ast.If):
                (yes, after_yes), (no, after_no) = follow(step.body, found), follow(step.orelse, found)
                found = yes & no
                if not (after_yes and after_no):
                    return found, False
            elif isinstance(step, (ast.Assign, ast.AnnAssign)) and step.value:
                targets = step.targets if isinstance(step, ast.Assign) else [step.target]
                found = found | {node.attr for target in targets for node in ast.walk(target)
                                 if isinstance(node, ast.Attribute) and is_own(node.value)}
        return found, True

    def is_own(node):
        return isinstance(node, ast.Name) and node.id == own.arg

    match [node for node in ast.walk(definition) if "__init__" in (getattr(node, "name", ""), getattr(node, "id", ""))]:
        case [ast.FunctionDef(decorator_list=[], args=ast.arguments(posonlyargs=[], args=[own, *_]), body=body)]:
            return follow(body, set())[0]
    return set()


class Names:
    """What one scope binds and uses, gathered as it's read."""

    def __init__(self, outer, kind, class_name, is_comprehension=False):
        self.outer, self.kind, self.class_name = outer, kind, class_name
        self.is_comprehension = is_comprehension
        self.bound, self.used, self.used_inside = set(), set(), set()
        self.globals, self.nonlocals, self.annotated, self.initialized = set(), set(), [], set()


class Reader:
    def __init__(self):
        self.expressions, self.statements, self.scopes = [], [], []
        self.discarded, self.built = set(), {}
        self.names = None
        self.line = 1

    def script(self, tree, lines):
        top = self.scope(Names(None, ScopeKind.top, ""), "", [], lambda: self.block(tree.body))
        known = {*dir(builtins), "exit", "quit", "help", "copyright", "credits", "license"}
        return Script(lines, self.expressions, self.statements, self.scopes, top, known, self.discarded,
                      self.built)

    def add(self, form):
        self.expressions.append(Expression(self.line, form))
        return len(self.expressions) - 1

    def step(self, step):
        self.statements.append(Statement(self.line, step))
        return [len(self.statements) - 1]

    def read(self, node, otherwise):
        """Calls the method that's named after the node's type."""
        outer_line, self.line = self.line, node.lineno
        method = getattr(self, type(node).__name__, None)
        result = method(node) if method else otherwise(f"Python's {type(node).__name__} syntax")
        self.line = outer_line
        return result

    def value(self, node):
        if node is None:
            return self.add(Form.nothing)
        return self.read(node, lambda what: self.add(Form.unsupported(what)))

    def values(self, nodes):
        return [self.value(node) for node in nodes]

    def block(self, nodes):
        return [step for node in nodes for step in self.read(node, self.unsupported)]

    def unsupported(self, what):
        return self.step(Step.evaluate(self.add(Form.unsupported(what))))

    def sometimes(self, block):
        return self.step(Step.branch(self.add(Form.plain("__debug__")), block, []))

    # Names and scopes

    def mangled(self, name):
        """Inside `class A`, Python reads `__x` as `_A__x`."""
        owner = self.names.class_name.lstrip("_")
        is_private = name.startswith("__") and not name.endswith("__")
        return f"_{owner}{name}" if owner and is_private else name

    def variable(self, name, is_bound=False):
        name = self.mangled(name)
        self.names.used.add(name)
        if is_bound:
            self.names.bound.add(name)
        return self.add(Form.variable(name))

    def assign(self, name, value):
        return self.step(Step.assign([self.variable(name, is_bound=True)], value))

    def named(self, name, value):
        name, names = self.mangled(name), self.names
        names.used.add(name)
        while names.is_comprehension:
            names = names.outer
        names.bound.add(name)
        return self.add(Form.named(name, value))

    def kept(self, value):
        """Returns an expression that evaluates the value, and one that gives it again."""
        name = f".{value}"
        self.names.bound.add(name)
        return self.add(Form.named(name, value)), self.variable(name)

    def scope(self, names, title, parameters, read_body):
        self.names = names
        names.bound.update(parameter.name for parameter in parameters)
        body = read_body()
        self.names = names.outer
        own = names.bound - names.globals - names.nonlocals
        if names.outer:
            hidden = set() if names.kind == ScopeKind.class_body else own
            names.outer.used_inside |= (names.used | names.used_inside) - hidden
        self.scopes.append(Scope(title, names.kind, parameters, body, own, own & names.used_inside,
                                 names.globals, names.annotated, names.initialized))
        return len(self.scopes) - 1

    def function(self, title, kind, args, read_body):
        def parameter(arg, kind, default=None):
            fallback = None if default is None else self.value(default)
            return Parameter(self.mangled(arg.arg), kind, fallback)

        leading = [(arg, ParameterKind.positional) for arg in args.posonlyargs]
        leading += [(arg, ParameterKind.ordinary) for arg in args.args]
        defaults = [None] * (len(leading) - len(args.defaults)) + args.defaults
        parameters = [parameter(*pair, default) for pair, default in zip(leading, defaults)]
        if args.vararg:
            parameters.append(parameter(args.vararg, ParameterKind.rest))
        for arg, default in zip(args.kwonlyargs, args.kw_defaults):
            parameters.append(parameter(arg, ParameterKind.keyword, default))
        if args.kwarg:
            parameters.append(parameter(args.kwarg, ParameterKind.rest_keywords))
        names = Names(self.names, kind, self.names.class_name)
        return self.add(Form.function(self.scope(names, title, parameters, read_body)))

    def call(self, callee, argument):
        return self.add(Form.call(callee, [Argument(Passing.by_position, argument)]))

    def arguments(self, node_args, keywords):
        arguments = [Argument(Passing.spread, self.value(arg.value)) if isinstance(arg, ast.Starred)
                     else Argument(Passing.by_position, self.value(arg)) for arg in node_args]
        for keyword in keywords:
            passing = Passing.by_keyword(keyword.arg) if keyword.arg else Passing.spread_keywords
            arguments.append(Argument(passing, self.value(keyword.value)))
        return arguments

    # Expressions

    def Constant(self, node):
        value = node.value
        if value is None:
            return self.add(Form.nothing)
        if isinstance(value, bool):
            return self.add(Form.bool(value))
        if isinstance(value, int) and value < 2**63:
            return self.add(Form.whole(value))
        if isinstance(value, str) and encodable(value) == value:
            return self.add(Form.text(value))
        if isinstance(value, bytes) and value.isascii():
            return self.add(Form.operation("f", [self.add(Form.text(value.decode()))]))  # It may be a path.
        return self.add(Form.plain(hex(value) if isinstance(value, int) else ascii(value)))

    def Name(self, node):
        return self.variable(node.id, is_bound=not isinstance(node.ctx, ast.Load))

    def NamedExpr(self, node):
        return self.named(node.target.id, self.value(node.value))

    def Attribute(self, node):
        return self.add(Form.attribute(self.value(node.value), self.mangled(node.attr)))

    def Subscript(self, node):
        base, index = self.value(node.value), node.slice
        if isinstance(index, ast.Slice):
            return self.add(Form.sliced(base, self.values([index.lower, index.upper, index.step])))
        return self.add(Form.subscript(base, self.value(index)))

    def Slice(self, node):
        return self.add(Form.operation(":", self.values([node.lower, node.upper, node.step])))

    def Call(self, node):
        form = Form.call(self.value(node.func), self.arguments(node.args, node.keywords))
        if isinstance(node.func, ast.Attribute):
            self.line = node.func.end_lineno  # In a chain of calls, that's the method's own line.
        return self.add(form)

    def UnaryOp(self, node):
        operand = self.value(node.operand)
        if isinstance(node.op, ast.Not):
            return self.add(Form.negation(operand))
        return self.add(Form.operation(type(node.op).__name__, [operand]))

    def BinOp(self, node):
        # a + b + c is one operation, so that a message that's built that way is seen whole.
        operands, left = [node.right], node.left
        while isinstance(node.op, ast.Add) and isinstance(getattr(left, "op", None), ast.Add):
            operands.append(left.right)
            left = left.left
        return self.operation(node.op, self.values([left, *reversed(operands)]))

    def operation(self, op, operands, suffix=""):
        return self.add(Form.operation(SYMBOLS.get(type(op), type(op).__name__) + suffix, operands))

    def chain(self, form, operands):
        result = operands[-1]
        for operand in reversed(operands[:-1]):
            result = self.add(form(operand, result))
        return result

    def BoolOp(self, node):
        form = Form.both if isinstance(node.op, ast.And) else Form.either
        return self.chain(form, self.values(node.values))

    def IfExp(self, node):
        return self.add(Form.choice(*self.values([node.test, node.body, node.orelse])))

    def Compare(self, node):
        left, tests = self.value(node.left), []
        for op, comparator in zip(node.ops, node.comparators):
            right, next_left = self.value(comparator), None
            if comparator is not node.comparators[-1]:
                right, next_left = self.kept(right)
            kind = COMPARISONS.get(NEGATED.get(type(op), type(op)), Comparison.ordered(type(op).__name__))
            test = self.add(Form.comparison(kind, left, right))
            tests.append(self.add(Form.negation(test)) if type(op) in NEGATED else test)
            left = next_left
        return self.chain(Form.both, tests)

    def JoinedStr(self, node):
        return self.add(Form.operation("f", self.values(node.values)))

    def FormattedValue(self, node):
        value = self.value(node.value)
        if node.conversion != -1:
            value = self.add(Form.operation("str" if node.conversion == ord("s") else "repr", [value]))
        if node.format_spec is None:
            return value
        return self.add(Form.operation("spec", [value, *self.values(node.format_spec.values)]))

    def Tuple(self, node):
        return self.add(Form.tuple(self.values(node.elts)))

    def List(self, node):
        form = Form.list if isinstance(node.ctx, ast.Load) else Form.tuple
        return self.add(form(self.values(node.elts)))

    def Set(self, node):
        return self.add(Form.set(self.values(node.elts)))

    def Starred(self, node):
        return self.add(Form.starred(self.value(node.value)))

    def Dict(self, node):
        return self.add(Form.mapping([Entry(key and self.value(key), self.value(value))
                                      for key, value in zip(node.keys, node.values)]))

    def Lambda(self, node):
        return self.function("a lambda", ScopeKind.function, node.args,
                             lambda: self.step(Step.returns(self.value(node.body))))

    def comprehension(self, generators, read_item):
        def loop(depth):
            if depth == len(generators):
                return self.step(Step.evaluate(self.add(Form.yields(read_item()))))
            clause = generators[depth]
            source = self.value(clause.iter) if depth else self.variable(".source")
            target, tests, body = self.value(clause.target), self.values(clause.ifs), loop(depth + 1)
            if tests:
                body = self.step(Step.branch(self.chain(Form.both, tests), body, []))
            return self.step(Step.for_each(target, source, body, []))

        names = Names(self.names, ScopeKind.generator, self.names.class_name, is_comprehension=True)
        parameters = [Parameter(".source", ParameterKind.positional, None)]
        scope = self.scope(names, "a comprehension", parameters, lambda: loop(0))
        return self.call(self.add(Form.function(scope)), self.value(generators[0].iter))

    def GeneratorExp(self, node):
        return self.comprehension(node.generators, lambda: self.value(node.elt))

    def ListComp(self, node):
        made = self.GeneratorExp(node)
        self.built[made] = "list" if isinstance(node, ast.ListComp) else "set"
        return made

    SetComp = ListComp

    def DictComp(self, node):
        pairs = self.comprehension(
            node.generators, lambda: self.add(Form.tuple(self.values([node.key, node.value]))))
        return self.call(self.add(Form.attribute(self.add(Form.imported("builtins")), "dict")), pairs)

    def Yield(self, node):
        self.names.kind = ScopeKind.generator
        return self.add(Form.yields(self.value(node.value)))

    def YieldFrom(self, node):
        self.names.kind = ScopeKind.generator
        return self.add(Form.yields(self.add(Form.item_of(self.value(node.value)))))

    def Await(self, node):
        return self.add(Form.last_of([self.value(node.value), self.add(Form.opaque)]))

    # Statements

    def Pass(self, node):
        return []

    def Expr(self, node):
        if isinstance(node.value, ast.Constant):
            return []
        value = self.value(node.value)
        if isinstance(node.value, (ast.Call, ast.GeneratorExp)):
            self.discarded.add(value)
        return self.step(Step.evaluate(value))

    def Assign(self, node):
        return self.step(Step.assign(self.values(node.targets), self.value(node.value)))

    def annotation(self, node):
        """Whether Python evaluates an annotation depends on its version."""
        if node is None or not has_effects(node):
            return []
        return self.sometimes(self.step(Step.evaluate(self.value(node))))

    def AnnAssign(self, node):
        steps, target = self.annotation(node.annotation), self.value(node.target)
        if self.names.kind == ScopeKind.class_body and node.simple:
            annotation = ast.unparse(node.annotation)
            if "InitVar" in annotation or "KW_ONLY" in annotation:
                steps += self.unsupported("a dataclass's InitVar or KW_ONLY")
            elif "ClassVar" not in annotation:
                self.names.annotated.append(self.mangled(node.target.id))
        if node.value:
            return steps + self.step(Step.assign([target], self.value(node.value)))
        return steps if node.simple else steps + self.step(Step.evaluate(target))

    def AugAssign(self, node):
        # What the target is part of has to be evaluated only once.
        place = node.target
        if isinstance(place, ast.Name):
            current = target = self.value(place)
        elif isinstance(place, ast.Attribute):
            bases, name = self.kept(self.value(place.value)), self.mangled(place.attr)
            current, target = (self.add(Form.attribute(base, name)) for base in bases)
        else:
            parts = zip(self.kept(self.value(place.value)), self.kept(self.value(place.slice)))
            current, target = (self.add(Form.subscript(*pair)) for pair in parts)
        value = self.operation(node.op, [current, self.value(node.value)], suffix="=")
        return self.step(Step.assign([target], value))

    def Delete(self, node):
        return [step for target in node.targets for step in self.step(Step.delete(self.value(target)))]

    def Global(self, node):
        self.names.globals.update(map(self.mangled, node.names))
        return []

    def Nonlocal(self, node):
        self.names.nonlocals.update(map(self.mangled, node.names))
        return []

    def Import(self, node):
        steps = []
        for alias in node.names:
            module, package = self.add(Form.imported(alias.name)), alias.name.partition(".")[0]
            if not alias.asname and package != alias.name:
                module = self.add(Form.last_of([module, self.add(Form.imported(package))]))
            steps += self.assign(alias.asname or package, module)
        return steps

    def ImportFrom(self, node):
        name = "." * node.level + (node.module or "")
        if node.names[0].name == "*":
            return self.unsupported(f"from {name} import *")
        module, steps = self.add(Form.imported(name)), []
        for alias in node.names:
            member = self.add(Form.attribute(module, alias.name))
            steps += self.assign(alias.asname or alias.name, member)
        return steps

    def If(self, node):
        return self.step(Step.branch(self.value(node.test), self.block(node.body), self.block(node.orelse)))

    def While(self, node):
        return self.step(Step.repeat(self.value(node.test), self.block(node.body), self.block(node.orelse)))

    def For(self, node):
        target, source = self.values([node.target, node.iter])
        return self.step(Step.for_each(target, source, self.block(node.body), self.block(node.orelse)))

    def Break(self, node):
        return self.step(Step.breaks)

    def Continue(self, node):
        return self.step(Step.continues)

    def Return(self, node):
        return self.step(Step.returns(self.value(node.value)))

    def Raise(self, node):
        # Python makes an instance of either that's a class.
        both = self.add(Form.set(self.values([node.exc, node.cause])))
        return self.step(Step.raises(self.add(Form.item_of(both))))

    def Assert(self, node):
        # `python -O` skips assertions, so one can't be trusted to stop a preview.
        failure = self.step(Step.raises(self.value(node.msg)))
        return self.sometimes(self.step(Step.branch(self.value(node.test), [], failure)))

    def Try(self, node):
        body, handlers, doubts = self.block(node.body), [], []
        for handler in node.handlers:
            if handler.type and has_effects(handler.type):
                doubts = self.unsupported("a call in an except clause")
            caught = self.assign(handler.name, self.add(Form.opaque)) if handler.name else []
            listed = getattr(handler.type, "elts", [handler.type or ast.Name("BaseException")])
            types = [encodable(ast.unparse(each)) for each in listed]
            handlers.append(Handler(handler.lineno, types, caught + self.block(handler.body)))
        if handlers:
            body = self.step(Step.attempt(body, handlers, self.block(node.orelse)))
        if node.finalbody:
            body = self.step(Step.protect(body, self.block(node.finalbody)))
        return doubts + body

    def With(self, node):
        body = self.block(node.body)
        for item in reversed(node.items):
            target = item.optional_vars and self.value(item.optional_vars)
            body = self.step(Step.manage(self.value(item.context_expr), target, body))
        return body

    def Match(self, node):
        subject, again = self.kept(self.value(node.subject))
        rest, line = [], self.line
        for case in reversed(node.cases):
            self.line = case.pattern.lineno
            tests = [self.pattern(case.pattern, again), *self.values(filter(None, [case.guard]))]
            rest = self.step(Step.branch(self.chain(Form.both, tests), self.block(case.body), rest))
        self.line = line
        return self.step(Step.evaluate(subject)) + rest

    def pattern(self, node, subject):
        """Returns a test of whether the subject matches, which also binds the pattern's names."""
        match node:
            case ast.MatchValue():
                return self.add(Form.comparison(Comparison.equal, subject, self.value(node.value)))
            case ast.MatchSingleton():
                return self.add(Form.comparison(Comparison.same, subject, self.Constant(node)))
            case ast.MatchOr():
                return self.chain(Form.either, [self.pattern(each, subject) for each in node.patterns])
            case ast.MatchAs(pattern=None):
                captures = [self.named(node.name, subject)] if node.name else []
                return self.add(Form.last_of([*captures, self.add(Form.bool(True))]))
        names = [getattr(part, "name", None) or getattr(part, "rest", None) for part in ast.walk(node)]
        captures = [self.named(name, self.add(Form.opaque)) for name in names if name]
        test = Form.comparison(Comparison.inside, subject, self.add(Form.plain(ascii(ast.dump(node)))))
        return self.add(Form.last_of([*captures, self.add(test)]))

    def define(self, node, value):
        line = self.line
        for decorator in reversed(node.decorator_list):
            self.line = decorator.lineno
            value = self.call(self.value(decorator), value)
        self.line = line
        return self.assign(node.name, value)

    def FunctionDef(self, node):
        args = node.args
        every = [*args.posonlyargs, *args.args, *args.kwonlyargs, args.vararg, args.kwarg]
        annotations = [*(arg.annotation for arg in every if arg), node.returns]
        steps = [step for annotation in annotations for step in self.annotation(annotation)]
        kind = ScopeKind.function if isinstance(node, ast.FunctionDef) else ScopeKind.generator
        return steps + self.define(node, self.function(node.name, kind, args, lambda: self.block(node.body)))

    AsyncFunctionDef, AsyncFor, AsyncWith = FunctionDef, For, With

    def ClassDef(self, node):
        def read_body():
            names.initialized = set(map(self.mangled, initialized_by(node)))
            return self.block(node.body)

        bases = self.arguments(node.bases, node.keywords)
        names = Names(self.names, ScopeKind.class_body, node.name)
        scope = self.scope(names, node.name, [], read_body)
        return self.define(node, self.add(Form.class_body(scope, bases)))
