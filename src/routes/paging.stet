// What the routes that send a list in pages have in common.
import server/http

pub const page_size = 100

// `from` is the previous page's `next`, and is left out for the first page.
pub data Position is http.Query { from: Text = "" }
