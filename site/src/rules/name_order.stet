// The two orders that names are listed in. Each is a key to sort by.
import text_search
import unicode

// As in a dictionary, whatever the capitals. Accents count only between names that are otherwise
// the same.
pub fn alphabetical(name: Str) -> (Text, Text) { (text_search.fold(name), unicode.lower(name)) }

// By each character's number in Unicode, which isn't alphabetical. Capitals come before small
// letters, and accented letters after both.
pub fn by_character_code(name: Str) -> Str { name }
