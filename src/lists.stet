// What the routes that list things have in common.
import format
import json { Json }
import server/http
import server/store

pub type PageSize = Int where 1 <= it <= 200

// Which page of a list is asked for.
pub data PageQuery { from: Text = "", limit: PageSize = 50 }
pub PageQuery is http.Query
pub const page_query_names = format.names_of<PageQuery, http.InQuery>()

// `next` is the `from` of the following page.
pub data Names { names: List<Text>, next: Text? }
pub Names is Json { writes_null = true }

pub fn names<Row: Copy + Owned, By: store.Indexes<Text, Row>>(
  rows: store.Table<Text, Row, store.InMemory, By>,
  query: PageQuery,
) -> Names {
  page = rows.all().page<Text>(query.from, query.limit, (name, _) => name)
  Names { names: page.items, next: page.next }
}
