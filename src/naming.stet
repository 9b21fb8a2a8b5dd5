// When two sites, areas or items have the same name.
import unicode

// Names are the same if their keys are. That ignores case, and the number and kind of spaces around
// their words, but not other things that look alike.
pub fn key(name: Str) -> Text { unicode.name_key(unicode.words(name).join(" ")) }
