// How lists are asked for and sent, a page at a time.
import json { Json }
import server/http

pub type PageSize = Int where 1 <= it <= 1_000

// `from` is the `next` of the previous page.
pub data Wanted is http.Query { from: Text = "", limit: PageSize = 100 }

pub data Listing<T> { items: List<T>, next: Text? }
pub Listing<T: Json> is Json { writes_null = true }
