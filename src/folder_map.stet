// Collects folder rules, which is easier with no order. To see where they send a path, put
// `rules()` in a Lookup.
import ./redirects { Rule, are_writable, is_folder }

// A path goes with the closest folder above it that's here. A folder that stays is its own target.
pub type FolderMap { targets: Map<Text, Text> }
  claim every folder, target in @targets { is_folder(folder.bytes) and is_folder(target.bytes) }

pub fn FolderMap.new() -> FolderMap { FolderMap { targets: Map() } }

// This replaces any rule for the same folder.
pub fn FolderMap.send(edit self, folder: Str, target: Str) {
  proved require is_folder(folder.bytes), is_folder(target.bytes)

  @targets[folder] = target
}

pub fn FolderMap.add(edit self, folder_rules: [Rule]) {
  proved require every rule in folder_rules { rule.kind == :folder }
  proved require are_writable(folder_rules)

  for rule in folder_rules { @send(rule.source, rule.target else rule.source) }
}

// Where the folders above this one would send it.
fn FolderMap.inherited(self, folder: Str) -> Text {
  for at in reverse 0..folder.size - 1 {
    if folder[at] == '/' and @targets.get(folder[..at + 1]) is some(target) {
      return redirects.rebased(folder, folder[..at + 1], target)
    }
  }

  folder
}

pub fn folder_rule(folder: Str, target: Str) -> Rule {
  Rule { kind: :folder, source: folder, target: if target == folder { none } else { target } }
}

// In this order, the first rule that matches a path is that of the closest folder above it.
pub fn deepest_first(folder_rules: [Rule]) -> List<Rule> {
  folder_rules.sorted_by(rule => -rule.source.count("/"))
}

// Leaves out the rules that change nothing.
pub fn FolderMap.rules(self) -> List<Rule> {
  claim every rule in result { rule.kind == :folder }
  claim are_writable(result)

  needed = @targets.keys().sorted().filter(folder => @targets[folder] != @inherited(folder))
  deepest_first(needed.map(folder => folder_rule(folder, @targets[folder])))
}
