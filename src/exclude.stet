// Decides which entries --exclude leaves out.
must only panic explicitly

import glob

pub data Patterns { all: List<Text> = [] }

// Whether the entry at this path below the folder is excluded, by its own name or by that of a
// folder above it.
pub fn Patterns.cover(self, path: Str) -> Bool {
  @all.any(pattern => path.split('/').any(name => matches(pattern, name)))
}

// Only * and ? are special here, but the library takes a backslash for an escape.
fn matches(pattern: Str, name: Str) -> Bool {
  glob.matches_wildcard(pattern.replace(`\`, `\\`), name)
}
