// Says when a text counts as blank.
import ./namesakes { name_key }

// Whether it has more than spaces, invisible characters and accents with no letter. Those are just
// what comparing names ignores, so all blank texts would count as the same name.
pub fn is_visible(text: Str) -> Bool { name_key(text) != "" }
