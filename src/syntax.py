"""The Python side of syntax.stet. It translates the ast module's tree, and knows nothing of units."""

import ast
import collections
import gc
import importlib.util
import io
import itertools
import sys
import tokenize
import warnings
from decimal import Decimal

from stet import Call, Class, Clause, Comment, Comprehension, Each, Equality, Expression, Form, Function
from stet import FunctionKind, Import, Keyword, Loop, Operator, Parameter, Script, Span, Statement, Unparsable

# Python warns about things such as "\d" in a string, which have nothing to do with units.
warnings.simplefilter("ignore")

# Python runs scripts that nest about 3,000 deep, and translating takes several calls for each level.
sys.setrecursionlimit(15_000)

# The trees have no cycles, and searching them for some takes most of the time on a long script.
gc.disable()

OPERATORS = {
    ast.Add: Operator.add,
    ast.Sub: Operator.subtract,
    ast.Mult: Operator.multiply,
    ast.MatMult: Operator.multiply,
    ast.Div: Operator.divide,
    ast.FloorDiv: Operator.floor_divide,
    ast.Mod: Operator.remainder,
    ast.Pow: Operator.power,
}

DECORATORS = {
    "staticmethod": FunctionKind.static_method,
    "classmethod": FunctionKind.class_method,
    "property": FunctionKind.property,
    "cached_property": FunctionKind.property,
}

EXITS = {"sys.exit", "os._exit", "exit", "quit"}

MARKER = "unitcheck:"


def parse(source):
    try:
        # Parsing the decoded text makes the columns count UTF-8 bytes, whatever the file's encoding.
        text = importlib.util.decode_source(source)
        translator = Translator()
        body = translator.block(ast.parse(text).body)
        reassigned = [name for name, count in translator.assignments.items() if count > 1]
        standard = sorted({each.module.partition(".")[0] for each in translator.imports} & sys.stdlib_module_names)
        tree = translator.expressions, translator.blocks, body
        return Script(text.split("\n"), *tree, reassigned, comments(text), translator.imports, standard)
    except SyntaxError as error:
        raise Unparsable(error.lineno or None, valid(error.msg))
    except UnicodeDecodeError as error:
        line = error.object.count(b"\n", 0, error.start) + 1
        raise Unparsable(line, f"this isn't valid {error.encoding}, so name the encoding in a coding comment")
    except (ValueError, LookupError, tokenize.TokenError) as error:
        raise Unparsable(None, valid(str(error)))
    except (RecursionError, MemoryError):
        raise Unparsable(None, "it is nested too deeply")


def comments(text):
    """Tokenizing is slow, so it stops after the last line that may have a comment for the checker."""
    found = []
    last = text.count("\n", 0, text.rfind(MARKER)) + 1 if MARKER in text else 0
    for token in tokenize.generate_tokens(io.StringIO(text).readline) if last else []:
        line, column = token.start
        if line > last:
            break
        if token.type == tokenize.COMMENT and MARKER in token.string:
            found.append(Comment(line, valid(token.string), not token.line[:column].strip()))
    return found


def valid(text):
    """A Python string may hold half of a surrogate pair, which UTF-8 can't."""
    return text.encode("utf-8", "replace").decode("utf-8")


def span(node):
    return Span(node.lineno, node.col_offset, node.end_lineno, node.end_col_offset)


def assigned(node):
    names = (inner for inner in ast.walk(node) if isinstance(inner, ast.Name))
    return sorted({name.id for name in names if isinstance(name.ctx, ast.Store)})


def dotted_name(node):
    parts = []
    while isinstance(node, ast.Attribute):
        parts.append(node.attr)
        node = node.value
    return ".".join([node.id, *reversed(parts)]) if isinstance(node, ast.Name) else None


def last_names(nodes):
    named = (node for node in nodes if isinstance(node, ast.Name | ast.Attribute))
    return [node.id if isinstance(node, ast.Name) else node.attr for node in named]


def function_kind(decorators):
    return next((DECORATORS[name] for name in last_names(decorators) if name in DECORATORS), FunctionKind.plain)


def defined_name(function):
    """A property's setter is named as in `depth.setter`, so that it doesn't replace the property."""
    roles = [name for name in last_names(function.decorator_list) if name in ("setter", "deleter")]
    return ".".join([function.name, *roles])


def binary(left, operator, right):
    if type(operator) not in OPERATORS:
        return Form.opaque([left, right])
    return Form.binary(left, OPERATORS[type(operator)], right)


class Translator:
    def __init__(self):
        self.expressions = []
        self.blocks = []
        self.outer_names = []
        self.global_names = []
        self.assignments = collections.Counter()
        self.submodules = set()  # `import a.b.c` makes a.b and a.b.c modules
        self.imports = []

    def block(self, nodes):
        self.blocks.append(self.sequence(nodes))
        return len(self.blocks) - 1

    def sequence(self, nodes):
        return [statement for node in nodes for statement in self.statements(node)]

    def statements(self, node):
        match node:
            case ast.Assign(targets, value):
                return [Statement.assign(self.each(targets), self.expression(value))]
            case ast.AnnAssign(target, _, value) if value:
                return [Statement.assign(self.each([target]), self.expression(value))]
            case ast.AugAssign(target, operator, value):
                changed = self.expression(target)
                combined = self.add(node, binary(changed, operator, self.expression(value)))
                return [Statement.assign([changed], combined)]
            case ast.If(test, body, otherwise):
                condition = self.condition(test)
                return [Statement.evaluate(condition), self.branch([condition], [body, otherwise])]
            case ast.Try() | ast.TryStar():
                paths = [node.body + node.orelse, *(handler.body for handler in node.handlers)]
                return [self.branch([], paths), *self.sequence(node.finalbody)]
            case ast.Match(subject, cases):
                conditions = [self.add(case.pattern, self.matches(subject, case)) for case in cases]
                return [*self.statements(subject), self.branch(conditions, [[case] for case in cases] + [[]])]
            case ast.MatchAs(name=str() as name) | ast.MatchStar(str() as name):
                return [Statement.assign([self.add(node, Form.variable(name))], self.add(node, Form.nothing))]
            case ast.withitem(context, target) if target:
                return [Statement.assign(self.each([target]), self.add(context, Form.opaque(self.each([context]))))]
            case ast.For(target, source, body) | ast.AsyncFor(target, source, body):
                return [self.loop(node, Each(self.expression(target), self.expression(source)), body, False)]
            case ast.While(test, body):
                return [self.loop(node, None, [test, *body], isinstance(test, ast.Constant) and bool(test.value))]
            case ast.Delete(targets):
                return [*map(Statement.delete, self.each(targets))]
            case ast.Break():
                return [Statement.break_loop]
            case ast.Continue():
                return [Statement.continue_loop]
            case ast.Raise():
                return [*self.sequence(ast.iter_child_nodes(node)), Statement.leave]
            case ast.Expr(ast.Call(callee) as call) if dotted_name(callee) in EXITS:
                return [*self.statements(call), Statement.leave]
            case ast.Return(value):
                return [*([self.result(value)] if value else []), Statement.leave]
            case ast.FunctionDef() | ast.AsyncFunctionDef():
                name = self.add(node, Form.variable(defined_name(node)))
                function = self.add(node, self.function(name, function_kind(node.decorator_list), node.args, node.body))
                return [*self.sequence(node.decorator_list), Statement.assign([name], function)]
            case ast.ClassDef(name, bases, _, body):
                fields = [member.target for member in body if isinstance(member, ast.AnnAssign) and member.simple]
                defined = self.add(node, Form.class_(Class(self.each(bases), self.each(fields), self.block(body))))
                return [Statement.assign([self.add(node, Form.variable(name))], defined)]
            case ast.Import(aliases):
                self.imports += [Import(node.lineno, alias.name, []) for alias in aliases]
                return [self.import_module(alias) for alias in aliases]
            case ast.ImportFrom(module, aliases, level):
                dotted = "." * level + (module or "")
                self.imports.append(Import(node.lineno, dotted, [alias.name for alias in aliases]))
                return [self.import_member(dotted, alias) for alias in aliases]
            case ast.Global(names) | ast.Nonlocal(names):
                self.outer_names += names
                self.global_names += names if isinstance(node, ast.Global) else []
                return []
            case ast.expr():
                return [Statement.evaluate(self.condition(node))]
        return self.sequence(ast.iter_child_nodes(node))

    def branch(self, conditions, paths):
        return Statement.branch(conditions, [self.block(path) for path in paths])

    def matches(self, subject, case):
        match subject, case:
            case ast.Name(), ast.match_case(ast.MatchValue(literal), None):
                return self.equality(subject, [literal], False)
            case _, ast.match_case(ast.MatchAs(None), None):
                return Form.flag(True)
        return Form.nothing

    def equality(self, subject, options, is_negated):
        return Form.equality(Equality(self.expression(subject), self.each(options), is_negated))

    def loop(self, node, each, body, is_endless):
        blocks = self.block(body), self.block(node.orelse)
        return Statement.repeat(Loop(span(node), each, *blocks, assigned(node), is_endless))

    def import_module(self, alias):
        module = alias.name if alias.asname else alias.name.partition(".")[0]
        if "." in alias.name and not alias.asname:
            self.submodules.update(itertools.accumulate(alias.name.split("."), "{}.{}".format))
        name = self.add(alias, Form.variable(alias.asname or module))
        return Statement.assign([name], self.add(alias, Form.module(module)))

    def import_member(self, module, alias):
        if alias.name == "*":
            return Statement.import_all(module, self.add(alias, Form.nothing))
        self.assignments[alias.asname or alias.name] += 1
        member = self.add(alias, Form.imported(module, alias.name))
        return Statement.assign([self.add(alias, Form.variable(alias.asname or alias.name))], member)

    def result(self, value):
        return Statement.evaluate(self.add(value, Form.result(self.expression(value))))

    def function(self, name, kind, arguments, body):
        positional = arguments.posonlyargs + arguments.args
        gathering = [argument for argument in (arguments.vararg, arguments.kwarg) if argument]
        required = [None] * (len(positional) - len(arguments.defaults))
        defaults = required + arguments.defaults + arguments.kw_defaults + [None] * len(gathering)
        parameters = [
            Parameter(self.add(argument, Form.variable(argument.arg)), default and self.expression(default))
            for argument, default in zip(positional + arguments.kwonlyargs + gathering, defaults)
        ]

        enclosing = self.outer_names, self.global_names
        own = self.outer_names, self.global_names = [], []
        block = self.block(body)
        self.outer_names, self.global_names = enclosing
        return Form.function(Function(name, kind, parameters, len(positional), *own, block))

    def call(self, callee, arguments, keywords):
        placed = list(itertools.takewhile(lambda argument: not isinstance(argument, ast.Starred), arguments))
        unpacked = arguments[len(placed) :] + [keyword.value for keyword in keywords if not keyword.arg]
        named = [
            Keyword(self.add(keyword, Form.variable(keyword.arg)), self.expression(keyword.value))
            for keyword in keywords
            if keyword.arg
        ]
        return Form.call(Call(self.expression(callee), self.each(placed), named, self.each(unpacked)))

    def add(self, node, form):
        self.expressions.append(Expression(span(node), form))
        return len(self.expressions) - 1

    def expression(self, node):
        return self.add(node, self.form(node))

    def condition(self, node):
        """Translates a value that's only tested for truth, where the sides of `or` needn't agree."""
        if isinstance(node, ast.BoolOp):
            return self.add(node, self.tested(node.values))
        return self.expression(node)

    def tested(self, nodes):
        return Form.opaque([self.condition(node) for node in nodes])

    def fallback(self, values):
        # An empty list has no unit to give. Any other may be a row, and so may the values beside it.
        given = [value for value in values if not (isinstance(value, ast.List | ast.Tuple) and not value.elts)]
        if any(isinstance(value, ast.List | ast.Tuple) for value in given):
            return self.tested(given)
        return Form.choice([], self.each(given))

    def each(self, nodes):
        return [self.expression(node) for node in nodes]

    def form(self, node):
        match node:
            case ast.Constant(None):
                return Form.nothing
            case ast.Constant(bool() as flag):
                return Form.flag(flag)
            case ast.Constant(str() as text):
                return Form.text(valid(text))
            case ast.Constant(number) if type(number) in (int, float):
                # A float's shortest decimal is what was written, so 0.3048 is exactly that.
                return Form.number(repr(number) if type(number) is float else str(Decimal(number)))
            case ast.Name(name, context):
                self.assignments[name] += isinstance(context, ast.Store)
                return Form.variable(name)
            case ast.UnaryOp(ast.USub(), operand):
                return Form.negative(self.expression(operand))
            case ast.UnaryOp(ast.UAdd(), operand):
                return self.form(operand)
            case ast.UnaryOp(ast.Not(), ast.Name() as name):
                return self.equality(name, [ast.copy_location(ast.Constant(False), node)], False)
            case ast.UnaryOp(ast.Not(), operand) | ast.Call(ast.Name("bool"), [operand]):
                return self.tested([operand])
            case ast.BinOp(left, operator, right):
                return binary(self.expression(left), operator, self.expression(right))
            case ast.Compare(ast.Name() as name, [ast.Eq() | ast.NotEq() as test], [ast.Constant() as literal]):
                return self.equality(name, [literal], isinstance(test, ast.NotEq))
            case ast.Compare(left, [ast.In() | ast.NotIn() as test], [ast.Tuple() | ast.List() | ast.Set() as listed]):
                if isinstance(left, ast.Name) and all(isinstance(member, ast.Constant) for member in listed.elts):
                    return self.equality(left, listed.elts, isinstance(test, ast.NotIn))
                sought = self.expression(left)
                return Form.comparison([[sought, member] for member in self.each(listed.elts)] or [[sought]])
            case ast.Compare(left, operators, rights):
                return self.comparison([left, *rights], operators)
            case ast.IfExp(test, body, otherwise):
                return Form.choice([self.condition(test)], self.each([body, otherwise]))
            case ast.BoolOp(ast.Or(), values):
                return self.fallback(values)
            case ast.BoolOp(ast.And(), [*tests, value]):
                return Form.choice([self.add(node, self.tested(tests))], self.each([value]))
            case ast.NamedExpr(target, value):
                return Form.named(self.expression(target), self.expression(value))
            case ast.Attribute(ctx=ast.Load()) if self.submodules and dotted_name(node) in self.submodules:
                return Form.module(dotted_name(node))
            case ast.Attribute(owner, name):
                return Form.attribute(self.expression(owner), name)
            case ast.Tuple(members) | ast.List(members) | ast.Set(members):
                return Form.sequence(self.each(members))
            case ast.Starred(inner):
                return Form.starred(self.expression(inner))
            case ast.Dict(keys, values):
                names = [self.expression(key) if key else self.add(node, Form.nothing) for key in keys]
                return Form.dictionary([Keyword(*entry) for entry in zip(names, self.each(values))])
            case ast.Subscript(container, ast.Slice(start, end, step)):
                bounds = [bound or ast.copy_location(ast.Constant(None), node) for bound in (start, end, step)]
                return Form.slice(self.expression(container), self.each(bounds))
            case ast.Subscript(container, index):
                return Form.item(self.expression(container), self.expression(index))
            case ast.ListComp(element) | ast.SetComp(element) | ast.GeneratorExp(element):
                return self.comprehension(node, self.expression(element))
            case ast.DictComp(key, value):
                entry = self.add(node, Form.opaque(self.each([key, value])))
                return self.comprehension(node, entry)
            case ast.Call(callee, arguments, keywords):
                return self.call(callee, arguments, keywords)
            case ast.Lambda(arguments, body):
                return self.function(self.add(node, Form.nothing), FunctionKind.plain, arguments, [ast.Return(body)])
            case ast.Yield(value) | ast.YieldFrom(value) if value:
                return Form.result(self.expression(value))
            case ast.Await(value):
                return self.form(value)
        return Form.opaque(self.inside(node))

    def comprehension(self, node, element):
        clauses = [
            Clause(Each(*self.each([clause.target, clause.iter])), [*map(self.condition, clause.ifs)], assigned(clause))
            for clause in node.generators
        ]
        return Form.comprehension(Comprehension(element, clauses))

    def comparison(self, operands, operators):
        """Splits a chain at `is` and `in`, which don't compare amounts."""
        runs = [[operands[0]]]
        for operator, operand in zip(operators, operands[1:]):
            if isinstance(operator, (ast.Is, ast.IsNot, ast.In, ast.NotIn)):
                runs.append([])
            runs[-1].append(operand)
        return Form.comparison([self.each(run) for run in runs])

    def inside(self, node):
        found = []
        for child in ast.iter_child_nodes(node):
            found += [self.expression(child)] if isinstance(child, ast.expr) else self.inside(child)
        return found
