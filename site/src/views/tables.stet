import extra/data_table { Query }

// Puts all of a table's rows on one page. Unlike a list that isn't paged, that fits each column to
// its figures.
pub const one_page = Query { page_size: 1000 }
