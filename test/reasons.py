"""Judges the reason that's given for each pass of a tangled script, from the script itself.

It shares nothing with the program's analysis, and relies on knowing what tangled.py's names do. It
allows a dependency that isn't real only in the ways that NOTES.md lists as cautious.
"""
import ast
import re

from explained import is_inside, position, quote

ALIASES = [{"s", "t"}, {"d", "e"}]


def names(node, context=ast.expr_context):
    return {each.id for each in ast.walk(node) if isinstance(each, ast.Name) and isinstance(each.ctx, context)} - {"r"}


def called(node):
    return ast.unparse(node.func) if isinstance(node, ast.Call) else ""


def has_effect(node):
    return called(node) in ("print", "open", "alerts.lower", "alerts.keep")


def changed_object(node):
    """Returns the name of the object that a node may change in place."""
    match node:
        case ast.Call(func=ast.Attribute(value=ast.Name(id=name), attr="add" | "discard" | "append")):
            return name
        case ast.Call(func=ast.Name(id="grow"), args=[ast.Name(id=name)]) | ast.AugAssign(target=ast.Name(id=name), op=ast.BitOr()):
            return name
        case ast.Subscript(value=ast.Name(id="d" | "e" as name)):  # Looking in a defaultdict may add a key.
            return name


def kept_in(value):
    """Returns the names whose objects a value may be or hold. A record's field counts as the record."""
    match value:
        case ast.Name(id=name):
            return {"a record" if name in ("r", "rows", "hot") else name}
        case ast.ListComp(elt=item) | ast.SetComp(elt=item) | ast.GeneratorExp(elt=item):
            return kept_in(item)
        case ast.BinOp(op=ast.Mod() | ast.Div()):
            return set()
    return set().union(*map(kept_in, ast.iter_child_nodes(value))) - {"set", "dict", "max", "Counter", "defaultdict", "int"}


def flows(node):
    """Returns each name that a node puts something in, and where that comes from."""
    match node:
        case ast.Assign(targets=[target]) | ast.AugAssign(target=target):
            return [(name, kept_in(node.value)) for name in names(target)]
        case ast.Call(args=[item]) if changed_object(node):
            return [(changed_object(node), kept_in(item))]
    return []


def inputs(statement):
    updated = {name for node in ast.walk(statement) if isinstance(node, ast.AugAssign) for name in names(node)}
    return (names(statement, ast.Load) | updated) - (names(statement.target) if isinstance(statement, ast.For) else set())


def written(statement):
    return names(statement, ast.Store) | set(map(changed_object, ast.walk(statement)))


def always_set(statement):
    match statement:
        case ast.Assign() | ast.AugAssign():
            return names(statement, ast.Store)
        case ast.If(body=body, orelse=orelse):
            return set().union(*map(always_set, body)) & set().union(*map(always_set, orelse))
        case ast.Try(body=body, handlers=[handler]):
            return set().union(*map(always_set, body)) & set().union(*map(always_set, handler.body))
    return set()


def flattened(statements):
    return [inner for each in statements for inner in (flattened(each.body) if isinstance(each, ast.With) else [each])]


def statements_before(scan, outer):
    """Returns the whole statements and the conditions that run before a scan, in the blocks around it."""
    for child in ast.iter_child_nodes(outer):
        if isinstance(child, (ast.stmt, ast.ExceptHandler)) and is_inside(scan, child):
            block = next(block for _, block in ast.iter_fields(outer) if isinstance(block, list) and child in block)
            header = [outer.test] if isinstance(outer, ast.If) else []
            return header + flattened(block[:block.index(child)]) + statements_before(scan, child)
    return []


class Judge:
    def __init__(self, explained):
        self.source, self.tree, self.passes = explained.source, explained.tree, explained.passes
        self.functions = {node.name: node for node in ast.walk(self.tree) if isinstance(node, ast.FunctionDef)}
        self.flows = [flow for node in ast.walk(self.tree) for flow in flows(node)]
        self.given_away = {node.args[0].id for node in ast.walk(self.tree) if called(node) in ("alerts.keep", "grow")}
        self.scans = [scan for each in self.passes for scan in each.scans]
        self.unmerged = [each.scans[0] for each in self.passes if not each.is_shared]

    def sources(self, scan, wanted=None):
        """Returns the names and the scans that go into a scan, or that may go into some names that it reads."""
        found = {other for other in self.scans if not wanted and other is not scan and is_inside(other, scan)}
        linked = self.linked if wanted else set
        wanted = set(wanted or names(scan))
        used = set(wanted)
        for statement in reversed(statements_before(scan, self.tree)):
            if "is_hot" in wanted:
                wanted, used = wanted - {"is_hot"} | {"a"}, used | {"a"}
            is_filling = isinstance(statement, ast.For) and "hot" in map(changed_object, ast.walk(statement))
            if wanted & written(statement) or is_filling and "hot" in linked(wanted):
                wanted = wanted - always_set(statement) | inputs(statement)
                used |= wanted
                found |= {other for other in self.scans if is_inside(other, statement)}
        return used, found

    def with_called(self, code):
        """Returns the nodes of some code, and of the script's functions that it calls."""
        return [node for part in [code, *(self.functions[name] for name in names(code) & {"grow", "is_hot"})] for node in ast.walk(part)]

    def origins(self, found):
        """Returns some names, and all those that their values may have been taken from, on any line."""
        more = {source for name, sources in self.flows if name in found for source in sources}
        return found if more <= found else self.origins(found | more)

    def linked(self, found):
        """Returns the names whose changes count as changes to some variables."""
        same = found.union(*(group for group in ALIASES if group & found))
        return same | {"hot"} if "a record" in self.origins(same) else same

    def changing_lines(self, code, name):
        """Returns the lines at which running some code may set a variable or change its object."""
        same = self.linked({name})
        is_exposed = self.origins(same) & self.origins(self.linked({"alerts", *self.given_away}))
        lines = set()
        for node in ast.walk(code):
            if (isinstance(node, ast.Name) and node.id == name and isinstance(node.ctx, ast.Store)
                    or changed_object(node) in same or is_exposed and called(node).startswith("alerts.")):
                lines.add(self.functions["grow"].lineno if called(node) == "grow" else node.lineno)
        return lines

    def can_run_early(self, statement):
        return not any(has_effect(node) or changed_object(node) or node in self.unmerged for node in ast.walk(statement))

    def check(self):
        previous = None
        for each in self.passes:
            assert (self.is_shared_for(each, previous) if each.is_shared else self.is_alone_for(each)), f"pass {each.number}'s reason"
            if each.is_shared:
                previous = each
                later = {scan for other in self.passes[each.number - 1:] for scan in other.scans}
                for scan in each.scans:
                    assert not any(map(has_effect, self.with_called(scan))), f"{scan.title} has effects, and was merged"
                    assert not self.sources(scan)[1] & later, f"{scan.title} doesn't wait for a result that it needs"

    def is_shared_for(self, this, previous):
        if this.reason == "for the calculations that don't have to wait for others":
            return not previous and any(not self.sources(scan)[1] for scan in this.scans)
        if this.reason == "for the calculations that don't have to wait for other merged ones":
            return not previous and this.number > 1

        needs = re.fullmatch(r"because (.*?)(?: uses `(\w+)`, which)? needs the final result of (.*), from pass (\d+)", this.reason)
        waits = re.fullmatch(r"because (.*) depends on `(\w+)`, which line (\d+) sets or may change\. "
                             r"That line can't be run early, and pass (\d+) can't wait, since (.*) comes first", this.reason)
        if needs:
            subject, name, other, number = needs.groups()
        else:
            subject, name, line, number, other = waits.groups()
        pairs = [(scan, awaited) for scan in this.scans if scan.title == subject
                 for awaited in previous.scans if awaited.title == other and int(number) == previous.number]
        if not needs:
            return any(self.has_barrier(scan, awaited, name, int(line)) for scan, awaited in pairs)
        if not name:
            return any(is_inside(awaited, scan) for scan, awaited in pairs)
        return any(name in self.sources(scan)[0] and awaited in self.sources(scan, {name})[1] for scan, awaited in pairs)

    def has_barrier(self, scan, awaited, name, line):
        used = self.sources(scan)[0]
        is_read_by_function = name == "a" and "is_hot" in used  # It wouldn't see a calculation's copy.
        return name in used and any(
            (is_inside(awaited, statement) or position(statement) > position(awaited))
            and line in self.changing_lines(statement, name)
            and (is_read_by_function or not self.can_run_early(statement))
            for statement in statements_before(scan, self.tree))

    def is_alone_for(self, this):
        [scan] = this.scans
        why = this.reason.partition(" because ")[2]
        around = [node for node in ast.walk(self.tree) if isinstance(node, ast.stmt) and is_inside(scan, node)]

        if found := re.fullmatch(r"`(.*)` on line (\d+) (.*)", why):
            quoted = [node for node in self.with_called(scan)
                      if isinstance(node, (ast.expr, ast.stmt)) and (quote(self.source, node), node.lineno) == (found[1], int(found[2]))]
            return any({
                "has effects that aren't recognized": has_effect(node),
                "changes an object that other code can see": changed_object(node) and not self.is_own(scan, changed_object(node)),
                "may add a key to a defaultdict": changed_object(node) in ("d", "e") and not self.is_own(scan, changed_object(node)),
            }.get(found[3]) for node in quoted)
        if found := re.fullmatch(r"it shares `(\w+)` with a function, on line (\d+)", why):
            return found[1] in names(scan, ast.Store) and any(
                isinstance(node, ast.Name) and (node.id, node.lineno) == (found[1], int(found[2])) and not is_inside(node, scan)
                for node in self.with_called(scan))
        if found := re.fullmatch(r"it makes a new collection each time around line (\d+)", why):
            is_collection = isinstance(scan, (ast.SetComp, ast.ListComp)) or called(scan) == "Counter"
            return is_collection and any(isinstance(node, ast.For) and node.lineno == int(found[1]) for node in around)
        if found := re.fullmatch(r"it runs again each time around line (?P<line>\d+), where `(?P<name>\w+)` may differ", why):
            around = [node for node in around if isinstance(node, ast.For)]
        else:
            found = re.fullmatch(r"it uses `(?P<name>\w+)`, which may change inside the same statement, from line (?P<line>\d+)", why)
        return found and found["name"] in self.sources(scan)[0] and any(
            node.lineno == int(found["line"]) and self.changing_lines(node, found["name"]) for node in around)

    def is_own(self, scan, name):
        """Says whether a loop's collection was made empty for it, and nothing has seen it since."""
        mentions = [node for node in ast.walk(self.tree)
                    if isinstance(node, ast.Name) and node.id == name and position(node) < position(scan)]
        return isinstance(scan, ast.For) and any(
            position(each) == max(map(position, mentions)) and ast.unparse(each) in (f"{name} = set()", f"{name} = defaultdict(int)")
            for each in statements_before(scan, self.tree))
