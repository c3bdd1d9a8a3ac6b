// The old Python module, legacy/redirect_table.py. old_module.py answers the port by calling it.

pub data UnreadableTable { message: Text }

pub port OldModule {
  // Returns where one redirect sends each path, or none for a path that isn't redirected.
  resolve_all(table_text: Str, paths: [Text]) readonly -> List<Text?> fails UnreadableTable

  // The writer that this program replaces. Only the tests call it, to compare the two.
  write_table(moves: [(Text, Text)]) readonly -> Text
}
