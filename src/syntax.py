"""The Python side of syntax.stet: reads a script with ast, and never runs it."""
import ast
import bisect
import contextlib
import importlib.util
import io
import re
import sys
import tokenize
import warnings

from stet import (Action, Argument, Clause, Comprehension, ComprehensionLoop, Entry, Expr, Import,
                  InvalidPython, Parameter, ParameterKind, Product, Script, ShownFigure, Signature, Step, WithItem)

LAYOUT = (tokenize.NL, tokenize.INDENT, tokenize.DEDENT, tokenize.ENDMARKER)
BLOCKS = [("body", Clause.body), ("cases", Clause.body), ("handlers", Clause.handlers),
          ("orelse", Clause.otherwise), ("finalbody", Clause.cleanup)]
NOT_IN_A_FORMULA = {ast.NamedExpr: ":=", ast.Yield: "yield", ast.YieldFrom: "yield", ast.Await: "await"}


def parse(source):
    text, tree = read_script(source)
    with deep_recursion():
        converter = Converter(Source(text))
        body = converter.block(tree.body, None, Clause.body)
        return Script(converter.steps, converter.expressions, body)


def parse_formula(text, first_id):
    tree = read_formula(text)
    with deep_recursion():
        converter = Converter(None, first_id)
        converter.expression(tree)
        return converter.expressions


def shown_figures(source, with_own_print):
    text, tree = read_script(source)
    whole, with_own_print = Source(text), set(with_own_print)
    found = []
    with refusing_mistakes(), deep_recursion():
        for index, node in enumerate(statements(tree.body)):
            finder = FigureFinder(index in with_own_print)
            finder.visit(node, whole, counts=True)
            found.append(finder.figures)
    return found


def read_script(source):
    with refusing_mistakes():
        # Python lets a lone CR end a line, but decode_source doesn't when it looks for the encoding.
        text = importlib.util.decode_source(re.sub(rb"\r\n?", b"\n", source))
        tree = ast.parse(text)
        # Some mistakes, such as a `nonlocal` with nothing to refer to, only show in compiling.
        compile(text, "script", "exec", dont_inherit=True)
    return text, tree


def read_formula(text):
    if "\n" in text or "\r" in text:
        raise InvalidPython(None, "a formula has to be on one line")
    with refusing_mistakes():
        tree = ast.parse(text, mode="eval").body
        for node in ast.walk(tree):
            if type(node) in NOT_IN_A_FORMULA:
                raise SyntaxError(f"a formula can't hold {NOT_IN_A_FORMULA[type(node)]}")
        compile(text, "formula", "eval", dont_inherit=True)
    if any(token.type == tokenize.COMMENT for token in tokens_of(text)):
        raise InvalidPython(None, "a formula can't hold a comment")
    return tree


def tokens_of(text):
    return tokenize.generate_tokens(io.StringIO(text).readline)


@contextlib.contextmanager
def refusing_mistakes():
    try:
        with warnings.catch_warnings():
            warnings.simplefilter("ignore")
            yield
    except SyntaxError as error:
        raise InvalidPython(error.lineno or None, error.msg) from None
    except (ValueError, LookupError) as error:
        raise InvalidPython(None, str(error)) from None
    except (RecursionError, MemoryError):
        raise InvalidPython(None, "it's nested too deeply for Python") from None


@contextlib.contextmanager
def deep_recursion():
    """Going through a tree takes a few calls for each level that Python allows."""
    limit = sys.getrecursionlimit()
    sys.setrecursionlimit(limit * 20)
    try:
        yield
    finally:
        sys.setrecursionlimit(limit)


class Source:
    """Finds a statement's own text. A position is a line from 1 and a character in it from 0."""

    def __init__(self, text):
        self.lines = text.split("\n")
        self.comments = {}
        self.logical_lines = [[]]
        for token in tokens_of(text):
            if token.type == tokenize.COMMENT:
                self.comments[token.start[0]] = token.string[1:].strip()
            elif token.type == tokenize.NEWLINE:
                self.logical_lines.append([])
            elif token.type not in LAYOUT:
                self.logical_lines[-1].append(token)
        self.logical_lines = [tokens for tokens in self.logical_lines if tokens]
        self.first_lines = [tokens[0].start[0] for tokens in self.logical_lines]

    def position(self, line, byte_offset):
        return line, len(self.lines[line - 1].encode()[:byte_offset].decode())

    def between(self, start, end):
        lines = self.lines[start[0] - 1:end[0]]
        lines[-1] = lines[-1][:end[1]]
        lines[0] = lines[0][start[1]:]
        return "\n".join(lines)

    def span(self, node):
        return self.position(node.lineno, node.col_offset), self.position(node.end_lineno, node.end_col_offset)

    def text_of(self, node):
        return self.between(*self.span(node))

    def logical_line(self, node):
        return self.logical_lines[bisect.bisect_right(self.first_lines, node.lineno) - 1]

    def header_span(self, node):
        """The span up to the colon that opens the block."""
        tokens = self.logical_line(node.pattern if isinstance(node, ast.match_case) else node)
        depth = lambdas = 0
        for token in tokens:
            if token.type == tokenize.OP:
                depth += (token.string in ("(", "[", "{")) - (token.string in (")", "]", "}"))
            if depth == 0 and token.string == "lambda":
                lambdas += 1
            elif depth == 0 and token.string == ":":
                if lambdas == 0:
                    return tokens[0].start, token.end
                lambdas -= 1
        raise AssertionError("a header ends with a colon")

    def spans(self, node):
        if not hasattr(node, "body") and not isinstance(node, ast.Match):
            return [self.span(node)]
        decorators = [self.logical_line(each) for each in getattr(node, "decorator_list", [])]
        return [(tokens[0].start, tokens[-1].end) for tokens in decorators] + [self.header_span(node)]

    def is_elif(self, node):
        return isinstance(node, ast.If) and self.logical_line(node)[0].string == "elif"


class Converter:
    def __init__(self, source, first_id=0):
        self.source = source
        self.first_id = first_id
        self.steps = []
        self.expressions = []

    def block(self, nodes, parent, clause):
        return [self.step(node, parent, clause) for node in nodes]

    def step(self, node, parent, clause):
        index = len(self.steps)
        self.steps.append(None)  # A parent comes before its children.
        action = self.action(node)
        children = []
        for field, part in BLOCKS:
            children += self.block(getattr(node, field, []), index, part)

        spans = self.source.spans(node)
        first_line, line, last_line = spans[0][0][0], spans[-1][0][0], spans[-1][1][0]
        self.steps[index] = Step(
            action, parent, Clause.else_if if self.source.is_elif(node) else clause, children,
            first_line, line, last_line,
            [self.source.between(*span) for span in spans], self.source.comments.get(last_line, ""))
        return index

    def action(self, node):
        one, each, maybe = self.expression, self.each, self.maybe
        match node:
            case ast.Expr():
                return Action.evaluate(one(node.value))
            case ast.Assign():
                return Action.assign(each(node.targets), one(node.value))
            case ast.AugAssign():
                return Action.update(one(node.target), type(node.op).__name__, one(node.value))
            case ast.AnnAssign():
                return Action.annotate(one(node.target), one(node.annotation), maybe(node.value))
            case ast.Delete():
                return Action.delete(each(node.targets))
            case ast.Import():
                return Action.imports([self.module_import(alias) for alias in node.names])
            case ast.ImportFrom():
                return self.import_from(node)
            case ast.Global():
                return Action.declare_global(node.names)
            case ast.Nonlocal():
                return Action.declare_nonlocal(node.names)
            case ast.If():
                return Action.branch(one(node.test))
            case ast.While():
                return Action.while_loop(one(node.test))
            case ast.For() | ast.AsyncFor():
                return Action.for_loop(one(node.target), one(node.iter))
            case ast.With() | ast.AsyncWith():
                return Action.with_block([WithItem(one(item.context_expr), maybe(item.optional_vars))
                                          for item in node.items])
            case ast.Try() | ast.TryStar():
                return Action.try_block
            case ast.ExceptHandler():
                return Action.handler(maybe(node.type), self.name(node.name) if node.name else None)
            case ast.Match():
                return Action.match_block(one(node.subject))
            case ast.match_case():
                return self.match_case(node)
            case ast.FunctionDef() | ast.AsyncFunctionDef():
                return Action.define_function(self.name(node.name), self.signature(node), each(node.decorator_list))
            case ast.ClassDef():
                return Action.define_class(self.name(node.name), self.arguments(node.bases, node.keywords),
                                           each(node.decorator_list))
            case ast.Return():
                return Action.return_value(maybe(node.value))
            case ast.Raise():
                return Action.raise_error(each([node.exc, node.cause]))
            case ast.Assert():
                return Action.assertion(each([node.test, node.msg]))
            case ast.Break():
                return Action.break_loop
            case ast.Continue():
                return Action.continue_loop
            case ast.Pass():
                return Action.nothing
        raise unsupported(node)

    def module_import(self, alias):
        binds = alias.name if alias.asname else alias.name.partition(".")[0]
        return Import(self.name(alias.asname or binds), alias.name, binds)

    def import_from(self, node):
        module = node.module or "__package__"
        if node.names[0].name == "*":
            return Action.import_all(module)
        return Action.imports([Import(self.name(alias.asname or alias.name), module, f"{module}.{alias.name}")
                               for alias in node.names])

    def match_case(self, node):
        captures, tests = [], []
        for pattern in ast.walk(node.pattern):
            match pattern:
                case ast.MatchAs(name=str(name)) | ast.MatchStar(name=str(name)) | ast.MatchMapping(rest=str(name)):
                    captures.append(self.name(name))
            if isinstance(pattern, ast.pattern):
                tests += [part for part in ast.iter_child_nodes(pattern) if isinstance(part, ast.expr)]
        return Action.match_case(captures, self.each(tests + [node.guard]))

    def signature(self, node):
        declared = node.args
        positional = declared.posonlyargs + declared.args
        defaults = [None] * (len(positional) - len(declared.defaults)) + declared.defaults
        rows = [(each, ParameterKind.positional, default) for each, default in zip(positional, defaults)]
        rows += [(each, ParameterKind.keyword_only, default)
                 for each, default in zip(declared.kwonlyargs, declared.kw_defaults)]
        rows += [(each, kind, None) for each, kind in [(declared.vararg, ParameterKind.other_positional),
                                                       (declared.kwarg, ParameterKind.other_keywords)] if each]
        return Signature(
            [Parameter(self.name(each.arg), kind, self.maybe(default)) for each, kind, default in rows],
            self.each([each.annotation for each, _, _ in rows] + [getattr(node, "returns", None)]),
            isinstance(node, ast.AsyncFunctionDef))

    def arguments(self, positional, keywords):
        return ([Argument(self.expression(each), None, isinstance(each, ast.Starred)) for each in positional]
                + [Argument(self.expression(each.value), each.arg, each.arg is None) for each in keywords])

    def add(self, expression):
        self.expressions.append(expression)
        return self.first_id + len(self.expressions) - 1

    def name(self, text):
        return self.add(Expr.name_(text))

    def maybe(self, node):
        return None if node is None else self.expression(node)

    def each(self, nodes):
        return [self.expression(node) for node in nodes if node is not None]

    def expression(self, node):
        return self.add(self.convert(node))

    def convert(self, node):
        one, each, maybe = self.expression, self.each, self.maybe
        match node:
            case ast.Name():
                return Expr.name_(node.id)
            case ast.Constant(value=str(text)):
                return Expr.string(valid_text(text))
            case ast.Constant(value=int(number)) if number.bit_length() > 64:
                return Expr.constant(hex(number))  # Python refuses to print a huge one in decimal.
            case ast.Constant():
                return Expr.constant(repr(node.value))
            case ast.JoinedStr():
                return Expr.formatted(each(node.values))
            case ast.FormattedValue(conversion=-1, format_spec=None):
                return self.convert(node.value)
            case ast.FormattedValue():
                return Expr.operator("Format", each([node.value, node.format_spec]))
            case ast.Attribute():
                return Expr.attribute(one(node.value), node.attr)
            case ast.Subscript():
                return Expr.subscript(one(node.value), one(node.slice))
            case ast.Slice():
                return Expr.slice(each([node.lower, node.upper, node.step]))
            case ast.Call():
                return Expr.call(one(node.func), self.arguments(node.args, node.keywords))
            case ast.BinOp():
                return Expr.operator(type(node.op).__name__, each([node.left, node.right]))
            case ast.UnaryOp():
                return Expr.operator(type(node.op).__name__, [one(node.operand)])
            case ast.Compare():
                return Expr.operator(comparison_name(node.ops), each([node.left, *node.comparators]))
            case ast.BoolOp():
                return Expr.choice(None, each(node.values))
            case ast.IfExp():
                return Expr.choice(one(node.test), each([node.body, node.orelse]))
            case ast.Tuple():
                return Expr.tuple(each(node.elts))
            case ast.List(ctx=ast.Store() | ast.Del()):
                return Expr.tuple(each(node.elts))
            case ast.List() | ast.Set():
                return Expr.sequence(each(node.elts))
            case ast.Dict():
                return Expr.mapping([Entry(maybe(key), one(value)) for key, value in zip(node.keys, node.values)])
            case ast.Starred():
                return Expr.starred(one(node.value))
            case ast.NamedExpr():
                return Expr.named(one(node.target), one(node.value))
            case ast.Lambda():
                return Expr.lambda_(self.signature(node), one(node.body))
            case ast.ListComp() | ast.SetComp():
                return self.comprehension(node, Product.sequence, [node.elt])
            case ast.DictComp():
                return self.comprehension(node, Product.mapping, [node.key, node.value])
            case ast.GeneratorExp():
                return self.comprehension(node, Product.generator, [node.elt])
            case ast.Yield():
                return Expr.yielded(maybe(node.value))
            case ast.YieldFrom():
                return Expr.yielded(self.add(Expr.awaited(one(node.value))))
            case ast.Await():
                return Expr.awaited(one(node.value))
        raise unsupported(node)

    def comprehension(self, node, makes, results):
        loops = [ComprehensionLoop(self.expression(each.target), self.expression(each.iter), self.each(each.ifs))
                 for each in node.generators]
        return Expr.comprehension(Comprehension(makes, self.each(results), loops))


def comparison_name(operators):
    """One name for a chain such as `a < b in c`: that of the link which does the most."""
    if any(isinstance(each, (ast.In, ast.NotIn)) for each in operators):
        return "In"
    return "Is" if all(isinstance(each, (ast.Is, ast.IsNot)) for each in operators) else "Compare"


def valid_text(text):
    return text.encode(errors="backslashreplace").decode()


def unsupported(node):
    return InvalidPython(node.lineno, f"{type(node).__name__} is newer than the Python 3.11 syntax that's supported")


def statements(nodes):
    """Each statement, in the order of the steps."""
    for node in nodes:
        yield node
        for field, _ in BLOCKS:
            yield from statements(getattr(node, field, []))


class FigureFinder:
    """Goes through one statement from left to right. Where no figure `counts`, a string can still be a label."""

    def __init__(self, has_own_print):
        self.has_own_print = has_own_print
        self.label = ""
        self.figures = []

    def visit(self, node, source, counts):
        match node:
            case ast.Constant(value=str(text)):
                self.label = " ".join(valid_text(text).split()) or self.label
            case ast.JoinedStr():
                self.visit_formatted(node, source, counts)
            case _:
                counts = counts and not isinstance(node, HIDES_FIGURES)
                printed = self.printed_by(node) if counts else set()
                for part in parts_of(node):
                    if not (part in printed and self.add(part, source.text_of(part))):
                        self.visit(part, source, counts)

    def visit_formatted(self, node, source, counts):
        fields = fields_in(source.text_of(node))
        for part in node.values:
            if isinstance(part, ast.Constant):
                self.visit(part, source, counts)
                continue
            field = next(fields, "")
            if not (counts and self.add(part.value, field)):
                self.visit(ast.parse(f"({field})", mode="eval").body, Source(f"({field})"), counts)

    def printed_by(self, node):
        match node:
            case ast.Call(func=ast.Name("print")) if self.has_own_print:
                return set()
            case ast.Call(func=ast.Name("print") | ast.Attribute(ast.Name("builtins"), "print")):
                return set(filter(is_shown_whole, node.args))
        return set()

    def add(self, node, text):
        """Returns False for what would be refused as a formula."""
        formula = formula_for(node, text)
        if formula is not None:
            self.figures.append(ShownFigure(self.label, formula))
            self.label = ""
        return formula is not None


HIDES_FIGURES = (ast.Lambda, ast.ListComp, ast.SetComp, ast.DictComp, ast.GeneratorExp)


def is_shown_whole(argument):
    match argument:
        case ast.Starred() | ast.Constant(value=str()):
            return False
    return not any(isinstance(each, ast.JoinedStr) for each in ast.walk(argument))


def parts_of(node):
    """What's directly inside a node, from left to right, apart from its blocks."""
    parts = []
    for child in ast.iter_child_nodes(node):
        if not isinstance(child, (ast.stmt, ast.ExceptHandler, ast.match_case)):
            parts += [child] if hasattr(child, "lineno") else parts_of(child)
    return sorted(parts, key=lambda part: (part.lineno, part.col_offset))


STRING_OR_COMMENT = re.compile(r"""#[^\n]*|(\w*)('{3}|"{3}|'|")((?:\\.|[^\\])*?)\2""", re.DOTALL)
IN_A_FIELD = re.compile(r"""('{3}|"{3}|'|").*?\1|[!=<>]=|[][(){}!:=]""", re.DOTALL)
BRACE = re.compile("[{}]")


def fields_in(strings):
    """The expression of each field in a run of strings, as it's written. Python 3.11 doesn't know where they are."""
    for prefix, _, body in STRING_OR_COMMENT.findall(strings):
        if "f" not in prefix.lower():
            continue
        if "r" not in prefix.lower():
            body = re.sub(r"\\\\|\\N\{.*?\}", " ", body)  # The braces of \N{DEGREE SIGN} aren't a field.
        at = open_fields = 0
        while brace := BRACE.search(body, at):
            at = brace.end()
            if not open_fields and body[at:at + 1] == brace[0]:
                at += 1
            elif brace[0] == "}":
                open_fields -= 1
            else:
                start, at = at, end_of_expression(body, at)
                if not open_fields:  # Any other is in a format.
                    yield body[start:at].strip()
                open_fields += 1


def end_of_expression(body, start):
    depth = 0
    for found in IN_A_FIELD.finditer(body, start):
        if depth == 0 and found[0] in ("!", ":", "=", "}"):
            return found.start()
        depth += (found[0] in ("(", "[", "{")) - (found[0] in (")", "]", "}"))
    raise SyntaxError("an f-string is newer than the Python 3.11 syntax that's supported")


# A list would show another character in place of each of these.
UNPRINTABLE = re.compile("[\x00-\x1f\x7f-\x9f\u061c\u200e\u200f\u2028-\u202e\u2066-\u2069]")


def formula_for(node, text):
    """Spells an expression so that it can be typed as a formula, or returns None if it would be refused."""
    with contextlib.suppress(InvalidPython):
        spelling = on_one_line(text) if "\n" in text else text
        if not UNPRINTABLE.search(spelling) and ast.dump(read_formula(spelling)) == ast.dump(node):
            return spelling

    # The script's spelling won't do, as for a string of several lines, or a generator with no brackets.
    with contextlib.suppress(InvalidPython, ValueError):
        spelling = ast.unparse(node)
        read_formula(spelling)
        return spelling
    return None


def on_one_line(text):
    """Joins the lines of an expression, without their comments. A string's own lines aren't joined."""
    tokens = [token for token in tokens_of(f"({text})")
              if token.type not in (*LAYOUT, tokenize.COMMENT, tokenize.NEWLINE)]
    joined = ""
    for before, token in zip(tokens, tokens[1:-1]):
        if before.end[0] == token.start[0]:
            joined += " " * (token.start[1] - before.end[1])
        elif before.string not in ("(", "[", "{") and token.string not in (")", "]", "}"):
            joined += " "
        joined += token.string
    return joined
