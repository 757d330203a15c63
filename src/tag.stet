// The code on a flipper tag, in the one spelling by which tags are compared.

// A code needs a digit other than 0. Otherwise "none" or "0", typed for a bare flipper, would be a
// tag that every untagged turtle shares.
pub type Tag = Text where is_code(it), "must be capitals and digits, with a digit from 1 to 9"

fn is_code(text: Str) -> Bool {
  text.bytes.all(byte => byte is 'A'..='Z' | '0'..='9')
    and text.bytes.any(byte => byte is '1'..='9')
}

pub data NotATag { typed: Text }

// A space between digits may divide two tags or be inside one, and only the patroller knows which.
pub data SpaceBetweenDigits { typed: Text }

// Case, spaces and hyphens make no difference to a tag.
pub fn normalize(typed: Str) -> Text { typed.upper_ascii().replace(" ", "").replace("-", "") }

// Reads tags that are separated by commas.
pub fn parse_list(typed: Str) -> List<Tag> {
  var tags = List<Tag>()
  for part in typed.split(',') {
    if part.is_blank() { continue }
    if part.split(' ').filter(word => word.bytes.any(byte => byte.is_digit())).size > 1 {
      fail SpaceBetweenDigits { typed: part.trim() }
    }

    tags.push(Tag.of(normalize(part)) else fail NotATag { typed: part.trim() })
  }

  tags
}
