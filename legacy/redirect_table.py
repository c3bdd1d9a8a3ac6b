"""Writes and reads redirect tables, in the hosting company's private format.

A table has one rule on each line, as three fields with one space between them:

    page /blog/about keep
    page /contact /about/contact
    folder /blog/ /news/

A `page` rule matches one path exactly. A `folder` rule matches every path that starts with its
folder, and puts the target folder in its place. The target `keep` means no redirect. The first rule
that matches decides, and a path that matches none isn't redirected. Blank lines and lines that
start with # are ignored.
"""

from typing import NamedTuple


class TableError(ValueError):
    """A line of a table isn't a rule."""


class Rule(NamedTuple):
    kind: str  # "page" or "folder"
    source: str
    target: str | None  # None for `keep`


def write_table(moves):
    """Returns a table with one rule for each (old path, new path) pair, in the order given."""
    return "".join(f"page {old} {new}\n" for old, new in moves)


def read_table(text):
    """Returns a table's rules in order, or raises TableError."""
    rules = []
    for number, line in enumerate(text.split("\n"), start=1):
        line = line.removesuffix("\r")
        if line and not line.startswith("#"):
            rules.append(_read_rule(line, number))
    return rules


def _read_rule(line, number):
    fields = line.split(" ")
    if len(fields) != 3 or fields[0] not in ("page", "folder"):
        raise TableError(f"line {number}: expected page or folder, a source and a target")

    kind, source, target = fields
    for path in [source] if target == "keep" else [source, target]:
        if not path.startswith("/"):
            raise TableError(f"line {number}: a path has to start with /")
        if kind == "folder" and not path.endswith("/"):
            raise TableError(f"line {number}: a folder has to end with /")
    return Rule(kind, source, None if target == "keep" else target)


def resolve(rules, path):
    """Returns where one redirect sends the path, or None if it isn't redirected."""
    # `folder /old/ /` would turn /old//example.com into //example.com, which is another host to a
    # browser. Browsers read a backslash as a slash.
    if "//" in path or "\\" in path:
        return None

    for kind, source, target in rules:
        if path == source or (kind == "folder" and path.startswith(source)):
            return None if target is None else target + path[len(source):]
    return None
