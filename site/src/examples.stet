// Lists to try the page with. Each has something different to find.
import ./timecode { Rate }

// `rate` is the one that the example opens at.
pub table Example | title: Str                     | rate: Rate {
  lighthouse      | "A scene with three mistakes"  | :fps24
  advert          | "An advert at the wrong rate"  | :fps24
  news            | "News with a skipped label"    | :fps30_drop
  plain           | "A plain table with no faults" | :fps24
}

const lighthouse_text: Str = embed "examples/lighthouse.edl"
const advert_text: Str = embed "examples/advert.edl"
const news_text: Str = embed "examples/news.edl"
const plain_text: Str = embed "examples/table.edl"

pub table Example.text(self) -> Str {
  :lighthouse => lighthouse_text
  :advert     => advert_text
  :news       => news_text
  :plain      => plain_text
}
