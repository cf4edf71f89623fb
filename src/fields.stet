// The kinds of value that several routes read.
import server/owned

// A list's `after` and `limit`, from the query string.
pub type Paging = owned.Wanted<500>

// Words for people, in any language. Product titles on shopping sites can be long.
pub type Name = Text where 1 <= it.char_count() <= 200

// A SKU, or a shopping site's number for a product or an order. Codes are compared byte by byte, so
// they're ASCII: the same Hangul can be spelled with different bytes.
pub type Code = Text
  where 1 <= it.size <= 100 and it.bytes.all(byte => byte is '!'..='~'),
    "must be 1 to 100 ASCII characters, with no spaces"
