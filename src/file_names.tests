// This fails if a name changes in a way that would leave done files misread.
test "any Saved line is read back, with its coin count and whatever follows it" (
  label: DeckLabel,
  set: u16,
  page: u8,
  next: Text,
) {
  for names in [of_sheet(label.coins, label.seed), of_deck_page(label, set, page)] {
    line = names.saved_line() + next
    expect saved_coins(line) == label.coins
    expect after_saved_line(line) == next.bytes
  }
}
