// Pages of a report. Its rows aren't stored, so each page is cut from the list as it then is, and
// the books may have changed since the last.
import codec
import error
import json { Json }
import sha256 { Sha256 }
import server/db { Page }
import server/http

// How many rows a reader has been given, and their digest. It's made of those rows alone, so it
// tells the reader nothing new, and suits any copy of the server.
data Bookmark { count: Size, digest: List<u8> }

Bookmark is Shown {
  fn text(self) -> Text { "{@count}-{codec.hex(@digest)}" }
}

Bookmark is FromText {
  misfit = "must be the `next` of an earlier page"

  fn read(text: Str) -> Bookmark? {
    (count, rest) = text.cut('-')
    digest = try codec.from_hex(try rest)
    if digest.size != 32 { return none }
    Bookmark { count: try Size.of(try count.bytes.parse_digits(10)), digest }
  }
}

// The rows that a reader has been given so far, as they were sent.
type Given { count: Size = 0, hash: Sha256 = Sha256() }

fn Given.add<T: Json>(edit self, rows: [T]) {
  for row in rows { @hash.add(json.encode(row)) }
  @count += rows.size
}

fn Given.bookmark(self) -> Bookmark { Bookmark { count: @count, digest: copy @hash.digest()[..] } }

type PageSize = Int where 1 <= it <= 10_000

pub data Window { after: Bookmark?, limit: PageSize = 1000 }
pub Window is http.Query { null_is_none = false }

// `all` has to have just what the reader may see, or `next` and a 409 would give the rest away.
pub fn Window.page_of<T: Json + Copy>(self, all: [T]) -> Page<T> {
  var given = Given {}
  if @after is some(bookmark) {
    given.add(all.first_items(bookmark.count))
    if given.bookmark() != bookmark {
      fail error.conflict(
        "The rows that you've been given have changed. Start again from the first page.",
        code: "list_changed",
      )
    }
  }

  items = all[given.count..].first_items(@limit)
  given.add(items)
  next: Text? = if given.count < all.size { "{given.bookmark()}" } else { none }
  Page { items: copy items, next }
}
