"""Reads an explanation, and finds the scans that it lists in the script that it's about."""
import ast
import re
from dataclasses import dataclass

LISTS = {"rows", "hot"}


@dataclass
class Pass:
    number: int
    reason: str
    scans: list  # The nodes that it lists.

    @property
    def is_shared(self):
        return not self.reason.startswith("by itself")


def position(node):
    return node.lineno, node.col_offset


def is_inside(inner, outer):
    return any(node is inner for node in ast.walk(outer))


def quote(source, node):
    text = ast.get_source_segment(source, node)
    shown = text.partition("\n")[0][:60]
    return shown if shown == text else f"{shown} ..."


def list_names(node):
    """Returns the places in some code that read a list. A scan's own list is the first."""
    return sorted((name for name in ast.walk(node)
                   if isinstance(name, ast.Name) and name.id in LISTS and isinstance(name.ctx, ast.Load)), key=position)


def possible_scans(tree):
    kinds = ast.For, ast.Call, ast.Subscript, ast.ListComp, ast.SetComp, ast.Name
    return sorted((node for node in ast.walk(tree) if isinstance(node, kinds) and list_names(node)), key=position)


def with_distinct_scans(source):
    """Breaks each line that has two scans which an explanation would list in the same words."""
    seen = set()
    for node in possible_scans(ast.parse(source)):
        listing = node.lineno, quote(source, node)
        if listing in seen and not isinstance(node, ast.Name) and listing[1] not in ("hot[1:]", "hot.append(r)"):
            lines = source.split("\n")
            line = lines[node.lineno - 1]
            lines[node.lineno - 1] = f"{line[:node.col_offset]}\\\n{line[node.col_offset:]}"
            return with_distinct_scans("\n".join(lines))
        seen.add(listing)
    return source


def failure_note(seed, source, rewritten):
    numbered = "".join(f"{n:3} {line}\n" for n, line in enumerate(source.splitlines(), 1))
    return f"seed {seed}\n{numbered}{rewritten.stdout}{rewritten.stderr}"


class Explained:
    def __init__(self, source, explanation):
        self.source, self.tree = source, ast.parse(source)
        summary, *sections = explanation.split("\n\n")
        self.count = int(re.search(r"streams it in (\d+) pass", summary)[1])
        self.has_repeats = "not counting repeats" in summary
        self.filter_lines = [int(line) for line in re.findall(r"^  line (\d+): `\w+`$", explanation, re.M)]
        self.passes = []
        for heading, *lines in map(str.splitlines, sections):
            if found := re.fullmatch(r"Pass (\d+) is needed (.*)\.", heading):
                self.passes.append(Pass(int(found[1]), found[2], [self.listed(line) for line in lines]))

    def listed(self, listing):
        line, label, shown = re.fullmatch(r"  line (\d+) +(.*?) +`(.*)`", listing).groups()
        node = next(node for node in possible_scans(self.tree) if (node.lineno, quote(self.source, node)) == (int(line), shown))
        node.title = f"the {label} on line {line}"
        return node
