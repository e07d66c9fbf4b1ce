// What the lists share. `from` is "" for the first page, and then the `next` of the page before.
import server/http

pub type PageSize = Int where 1 <= it <= 200
pub const usual_size = 50

pub data PageQuery { from: Text = "", limit: PageSize = usual_size }
pub PageQuery is http.Query
