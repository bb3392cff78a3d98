// The `size` that a client may ask of any list's pages.
import ./division { Limit }

pub type PageSize = Int where it >= 1

pub fn page_size(asked: PageSize?, limit: Limit) -> Int { min(asked else limit, limit) }

// What the next page's URL ends with, so that it has the same size.
pub fn size_query(asked: PageSize?) -> Text {
  if asked is some(entries) { "&size={entries}" } else { "" }
}
