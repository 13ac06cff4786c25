// The sources and changes that the tests share.
import mixture { Change, Mixture, Source }

pub const web = Source { name: "web", size: 1000, weight: 7 }
pub const books = Source { name: "books", size: 50, weight: 3, passes: 4 }
pub const code = Source { name: "code", size: 10, weight: 1, passes: 2 }

pub fn blend_with(changes: [Change]) -> Mixture { Mixture.with_changes([web, books], 42, changes) }

pub fn change_at(position: Int, sources: [Source]) -> Change { Change { position, sources } }

pub fn equal_weights_at(position: Int) -> Change {
  change_at(position, [Source { ..web, weight: 1 }, Source { ..books, weight: 1 }])
}

pub fn pause_books_then_web() -> List<Change> {
  [
    change_at(100, [web, Source { ..books, weight: 0 }]),
    change_at(300, [Source { ..web, weight: 0 }, books]),
  ]
}
