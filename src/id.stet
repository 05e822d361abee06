// The ids that callers give to shoppers and campaigns.

// An id fits in a path as it is, so every shopper who can be selected can also be opted out.
pub type Id = Text
  where is_id(it), "must be 1 to 128 letters, digits or any of -_.:@+=, and not begin with a dot"

fn is_id(text: Str) -> Bool {
  1 <= text.size <= 128 and not text.starts_with(".") and text.bytes.all(is_id_byte)
}

fn is_id_byte(byte: u8) -> Bool {
  byte.is_letter() or byte.is_digit() or byte is '-' | '_' | '.' | ':' | '@' | '+' | '='
}

expect is_id(each("ann", "crm:1042", "ann+shop@example.com"))
expect not is_id(each("", "..", "ann ", "a/b", "zoë"))
expect is_id("a".repeat(128)) and not is_id("a".repeat(129))
