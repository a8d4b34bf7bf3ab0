// Lists are sent in pages. A client passes a page's `next` as `from` to get the following one.
import json { Json }
import server/http

pub type PageSize = Int where 1 <= it <= 200

pub data Paging is http.Query { from: Text = "", limit: PageSize = 50 }

pub data Listing<T> { items: List<T>, next: Text? }
pub Listing<T: Json> is Json { writes_null = true }
