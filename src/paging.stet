// Reading a notebook a page at a time.
import server/http
import ./notes { Notebook }

pub type PageSize = Int where 1 <= it <= 1_000
pub data Page is http.Query { after: Int = 0, limit: PageSize = 200 }

// Returns this page's numbers, and what to send as `after` for the next page, if there is one.
pub fn Page.of(self, notebook: Notebook) -> (List<Int>, Int?) {
  later = notebook.in_order().filter(number => number > @after)
  shown = later.first_items(@limit)
  (copy shown, if shown.size < later.size { shown.last() } else { none })
}
