"""Turns a script into the flat list of nodes that python.stet declares."""
import ast
import io
import itertools
import re
import sys
import tokenize
import warnings

from stet import InvalidScript, Kind, Node, Parsed, Role

KINDS = {
    ast_class: Kind(kind)
    for kind, ast_classes in {
        "script": "Module", "function": "FunctionDef AsyncFunctionDef", "class": "ClassDef",
        "parameter": "arg", "assign": "Assign AnnAssign", "update": "AugAssign",
        "expression_statement": "Expr", "return_statement": "Return", "delete": "Delete",
        "raise": "Raise Assert", "jump": "Break Continue", "pass": "Pass", "for_loop": "For",
        "while_loop": "While", "if_statement": "If", "with_statement": "With",
        "with_item": "withitem", "try_statement": "Try", "handler": "ExceptHandler",
        "import_statement": "Import ImportFrom", "load": "Name", "constant": "Constant",
        "format_string": "JoinedStr", "format_field": "FormattedValue", "attribute": "Attribute",
        "subscript": "Subscript", "slice": "Slice", "starred": "Starred", "call": "Call",
        "keyword": "keyword", "lambda": "Lambda", "operation": "BinOp UnaryOp", "logic": "BoolOp",
        "compare": "Compare", "choice": "IfExp", "named_value": "NamedExpr",
        "yield_value": "Yield YieldFrom", "list": "List", "tuple": "Tuple", "set": "Set",
        "dict": "Dict", "list_comprehension": "ListComp", "set_comprehension": "SetComp",
        "dict_comprehension": "DictComp", "generator": "GeneratorExp", "clause": "comprehension",
        "match_statement": "Match", "case": "match_case", "hint": "Hint",
    }.items()
    for ast_class in ast_classes.split()
}

ROLES = {
    field: Role(role)
    for role, fields in {
        "body": "body", "orelse": "orelse", "finally": "finalbody",
        "target": "target targets optional_vars", "condition": "test ifs", "iterable": "iter",
        "value": "value values elt elts left right operand context_expr subject", "callee": "func",
        "argument": "args bases", "key": "key keys slice", "decorator": "decorator_list",
        "pattern": "pattern",
    }.items()
    for field in fields.split()
}

KEYWORDS = {ast.AsyncFunctionDef: "async", ast.Assert: "assert", ast.Await: "await"}

SKIPPED_FIELDS = {"ctx", "op", "ops", "annotation"}


class Hint(ast.AST):
    """Stands for the type hint of a parameter or a result, whose parts aren't looked at."""

    def __init__(self, hint):
        self.lineno, self.span = hint.lineno, hint.span


def check(script):
    checked(script)


def checked(script):
    """Returns a valid script's source and tree."""
    try:
        source = decode(script)
        with warnings.catch_warnings():
            warnings.simplefilter("ignore")
            tree = ast.parse(source)
            compile(source, "script", "exec", dont_inherit=True)  # Finds a misplaced return, say.
    except SyntaxError as error:
        raise InvalidScript(f"line {error.lineno}: {error.msg}" if error.lineno else error.msg)
    except UnicodeDecodeError:
        raise InvalidScript("it isn't UTF-8")
    except ValueError as error:
        raise InvalidScript(str(error))
    except (RecursionError, MemoryError):
        raise InvalidScript("it's nested too deeply for Python")
    return source, tree


def parse(script):
    source, tree = checked(script)
    data = source.encode()
    locate(tree, data, 0)
    if sys.version_info < (3, 12):
        relocate_format_fields(tree, data)
    return Parsed(source, flatten(tree))


def decode(script):
    encoding, _ = tokenize.detect_encoding(io.BytesIO(script).readline)
    if not encoding.startswith("utf-8") and not script.isascii():
        raise InvalidScript("it isn't UTF-8")
    return re.sub(r"\r\n?", "\n", script.decode("utf-8-sig"))


def locate(tree, data, offset):
    """Gives each node that has a position a `span` of byte offsets."""
    starts = [0, *itertools.accumulate(len(line) + 1 for line in data.split(b"\n"))]
    for node in ast.walk(tree):
        if hasattr(node, "lineno"):
            start = starts[node.lineno - 1] + node.col_offset
            if getattr(node, "decorator_list", None):
                first = node.decorator_list[0]
                start = data.rindex(b"@", 0, starts[first.lineno - 1] + first.col_offset)
            node.span = (offset + start, offset + starts[node.end_lineno - 1] + node.end_col_offset)


def relocate_format_fields(tree, data):
    """Before Python 3.12, positions inside an f-string can be wrong, so each field is looked for."""
    specs = set()
    for node in ast.walk(tree):
        if isinstance(node, ast.JoinedStr) and node not in specs:
            at, end = node.span
            for field in format_fields(node, specs):
                field.value, at = find_expression(field.value, data, at, end)


def format_fields(string, specs):
    for part in string.values:
        part.span = string.span
        if isinstance(part, ast.FormattedValue):
            yield part
            if part.format_spec:
                specs.add(part.format_spec)
                part.format_spec.span = string.span
                yield from format_fields(part.format_spec, specs)


def find_expression(expression, data, start, end):
    """Returns the expression parsed again from its true place, and where it ends."""
    wanted = ast.dump(expression)
    for opening in re.compile(rb"\{\{|\{").finditer(data, start, end):
        if opening.group() == b"{{":
            continue
        for closing in re.compile(rb"[}!:=]").finditer(data, opening.end(), end):
            text = b"(" + data[opening.end():closing.start()] + b")"
            try:
                found = ast.parse(text, mode="eval").body
            except SyntaxError:
                continue
            if ast.dump(found) == wanted:
                locate(found, text, opening.start())
                ast.increment_lineno(found, data.count(b"\n", 0, opening.start()))
                return found, closing.start()
    raise InvalidScript(f"line {expression.lineno}: a field of this f-string couldn't be located")


def flatten(tree):
    rows, pending = [], [(tree, Role.other, 0)]
    while pending:
        node, role, parent = pending.pop()
        placed = getattr(node, "context_expr", None) or node
        line, span = (1, (0, 0)) if not rows else (rows[parent][6], rows[parent][7:])
        kind, name, detail = describe(node)
        rows.append([kind, role, name, detail, parent, len(rows) + 1,
                     getattr(placed, "lineno", line), *getattr(placed, "span", span)])
        pending.extend((child, role, len(rows) - 1) for child, role in reversed(list(children(node))))

    for row in reversed(rows):
        rows[row[4]][5] = max(rows[row[4]][5], row[5])
    return [Node(*row) for row in rows]


def describe(node):
    """Returns a node's kind, name and detail. A tuple is a node that ast doesn't have."""
    if isinstance(node, tuple):
        return node
    kind = KINDS.get(type(node).__name__, Kind.other)
    is_stored = isinstance(getattr(node, "ctx", None), (ast.Store, ast.Del))
    match node:
        case ast.Name():
            return Kind.store if is_stored else kind, node.id, ""
        case ast.Attribute() | ast.Subscript():
            return Kind.store_part if is_stored else kind, getattr(node, "attr", ""), ""
        case ast.Constant(value=str(text)):
            return Kind.string, text.encode(errors="backslashreplace").decode(), ""
        case ast.Constant(value=bytes(data)):
            return Kind.string, repr(data), ""
        case ast.Constant(value=value):
            is_short = value is None or isinstance(value, int) and value < 2**63
            return kind, repr(value) if is_short else "", ""
        case ast.AnnAssign(value=None):
            return Kind("pass"), "", ""
        case ast.Compare():
            return kind, " ".join(type(op).__name__ for op in node.ops), ""
        case ast.BinOp() | ast.BoolOp() | ast.UnaryOp() | ast.AugAssign():
            return kind, type(node.op).__name__, ""
        case ast.FunctionDef() | ast.AsyncFunctionDef() | ast.ClassDef():
            return kind, node.name, KEYWORDS.get(type(node), "")
        case ast.arg():
            return kind, node.arg, node.mark
        case ast.keyword():
            return kind, node.arg or "", ""
    return kind, "", KEYWORDS.get(type(node), "")


def children(node):
    match node:
        case tuple() | ast.AnnAssign(value=None):
            return
        case ast.Import():
            for alias in node.names:
                origin = alias.name if alias.asname else alias.name.partition(".")[0]
                yield (Kind.import_name, alias.asname or origin, origin), Role.other
            return
        case ast.ImportFrom():
            for alias in node.names:
                origin = f"{'.' * node.level}{node.module or ''}.{alias.name}"
                yield (Kind.import_name, alias.asname or alias.name, origin), Role.other
            return
        case ast.Global() | ast.Nonlocal():
            for name in node.names:
                yield (Kind.shared_name, name, type(node).__name__.lower()), Role.other
        case ast.arg():
            if node.annotation:
                yield Hint(node.annotation), Role.other
            if node.default:
                yield node.default, Role("value")
            return
        case ast.Compare():
            yield node.left, Role("value")
            for op, right in zip(node.ops, node.comparators):
                yield right, Role("iterable" if isinstance(op, (ast.In, ast.NotIn)) else "value")
            return
        case ast.Dict():
            for key, value in zip(node.keys, node.values):
                yield from [(key, Role.key), (value, Role("value"))] if key else [(value, Role.iterable)]
            return
        case ast.ExceptHandler(name=str(name)) | ast.MatchAs(name=str(name)) \
                | ast.MatchStar(name=str(name)) | ast.MatchMapping(rest=str(name)):
            yield (Kind.store, name, ""), Role.target

    for field, value in ast.iter_fields(node):
        if isinstance(value, ast.arguments):
            yield from parameters(value)
        elif field == "returns" and value:
            yield Hint(value), Role.other
        elif field not in SKIPPED_FIELDS:
            for child in value if isinstance(value, list) else [value]:
                if isinstance(child, ast.AST):
                    yield child, ROLES.get(field, Role.other)


def parameters(signature):
    """Only those that can be passed by position have the role `argument`."""
    positional = signature.posonlyargs + signature.args
    defaults = [None] * (len(positional) - len(signature.defaults)) + signature.defaults
    others = [*zip(signature.kwonlyargs, signature.kw_defaults), (signature.vararg, None), (signature.kwarg, None)]
    for role, pairs in [(Role.argument, zip(positional, defaults)), (Role.other, others)]:
        for parameter, default in pairs:
            if parameter:
                parameter.default = default
                is_rest = parameter in (signature.vararg, signature.kwarg)
                parameter.mark = "*" if is_rest else "/" if parameter in signature.posonlyargs else ""
                yield parameter, role
