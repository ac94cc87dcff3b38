// How every list is asked for and sent.
import json { Json }
import server/http

type PageSize = Int where 1 <= it <= 200
pub data Wanted is http.Query { from: Text = "", limit: PageSize = 50 }

// `next` is the `from` of the following page, and is left out on the last one.
pub data Page<T> { items: List<T>, next: Text? }
pub Page<T: Json> is Json
