// The shape of every list that the server sends.
import json { Json }
import server/http
import server/store

type PageSize = Int where 1 <= it <= 200

// A list that has filters too takes these as a `format.Flat<Paging>` among them.
pub data Paging { cursor: Text = "", limit: PageSize = 50 }
pub Paging is http.Query

// `next` is the cursor of the following page, and is null on the last one.
pub data Listed<T> { items: List<T>, next: Text? }
pub Listed<T: Json> is Json { writes_null = true }

pub fn Listed.of<T: Owned>(take page: store.Page<T>) -> Listed<T> {
  Listed { items: page.items, next: page.next }
}
