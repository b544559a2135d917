// How lists are asked for and sent.
import json { Json }
import server/http
import server/store

pub type PageSize = Int where 1 <= it <= 200

// `from` is the previous page's `next`.
pub data Wanted { from: Text = "", limit: PageSize = 50 }
pub Wanted is http.Query

pub data Page<T> { items: List<T>, next: Text? }
pub Page<T: Json> is Json { writes_null = true }

// The page that's wanted of these rows. It leaves out a row whose view is none.
pub fn Wanted.page_of<K: store.SavedKey, V: Copy + Owned, T: Owned>(
  self,
  take rows: store.Iter<K, V>,
  view: fn(K, V) -> T?,
) -> Page<T> {
  require not rows.has_started

  store.Page { items, next } = rows.page(@from, @limit, view)
  Page { items, next }
}
