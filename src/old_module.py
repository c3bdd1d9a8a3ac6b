"""The Python side of old_module.stet."""

import redirect_table
from stet import UnreadableTable


def resolve_all(table_text, paths):
    try:
        rules = redirect_table.read_table(table_text)
    except redirect_table.TableError as error:
        raise UnreadableTable(str(error)) from error
    return [redirect_table.resolve(rules, path) for path in paths]


def write_table(moves):
    return redirect_table.write_table(moves)
