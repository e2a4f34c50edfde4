// The names of players and crews.

// Everyone sees a name, so it can't have anything that would pass for the server's own words.
pub type Name = Text where 1 <= it.size <= 12 and it.bytes.all(byte => is_name_byte(byte))

pub const name_rule = "A name is 1 to 12 letters or digits."

fn is_name_byte(byte: u8) -> Bool { byte is 'a'..='z' | '0'..='9' }

pub fn parse_name(text: Str) -> Name? { Name.of(text.trim().lower_ascii()) }

expect parse_name(" Ann2 ") == "ann2"
expect parse_name(each("", "ann bo", "ann:", "åsa", "abcdefghijklm")) is none
