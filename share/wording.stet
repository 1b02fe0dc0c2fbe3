// Phrases that the server's history and the page have to agree on.
pub fn batches_of(count: Int, name: Str) -> Text {
  "{count.with_noun("batch", "batches")} of {name}"
}
