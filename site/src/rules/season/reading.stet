// How a season is saved, and read back.
part of season

pub Season is Json { spent as "best" }

// Every version has saved this field. A save without it is damaged, though a Season's own reader
// would take it to have no roses.
data SavedRoses is Json { best: Map<(Act, Night), RoseCount> }

pub fn read_save(text: Str) -> Season? {
  _ = try json.try_decode<SavedRoses>(text)
  json.try_decode<Season>(text)
}
