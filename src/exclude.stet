// Decides which entries --exclude leaves out.
must only panic explicitly

import glob

pub type Patterns { wildcards: List<Text> }

// Only * and ? are special in a pattern, but the library takes a backslash for an escape.
pub fn Patterns.new(texts: [Text]) -> Patterns {
  Patterns { wildcards: texts.map(text => text.replace(`\`, `\\`)) }
}

pub fn Patterns.is_empty(self) -> Bool { @wildcards.is_empty() }

// Whether the entry at this path below the folder is excluded, by its own name or by that of a
// folder above it.
pub fn Patterns.cover(self, path: Str) -> Bool {
  not @is_empty()
    and path.split('/')
      .any(name => @wildcards.any(wildcard => glob.matches_wildcard(wildcard, name)))
}
