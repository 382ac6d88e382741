// Why `sorted_codes` lists the coins, and why the list can be read back.
part of patterns

proof fn codes_are_distinct(coins: [Point]) {
  require are_distinct(coins), every coin in coins { has_code(coin) }
  claim are_distinct(codes_of(coins))
  claim codes_of(coins).map(code => decoded(code)) == coins
}

// A code's place in the sorted list is the count of those below it.
proof fn place_is_count(codes: [u16], place: Int) {
  require are_distinct(codes), 0 <= place < codes.size
  claim in_order(codes).size == codes.size
  claim codes.count(other => other < in_order(codes)[place]) == place

  sorted = in_order(codes)
  in_order_is_permutation(codes)
  permutation_filter(sorted, codes, other => other < sorted[place])
  prove sorted[..place].count(other => other < sorted[place]) == place
  prove sorted[place..].count(other => other < sorted[place]) == 0
}

proof fn in_order_is_permutation(codes: [u16]) {
  require are_distinct(codes)
  claim is_permutation(in_order(codes), codes)

  plane.same_members(in_order(codes), codes)
}

proof fn listing_reads_back(pattern: Pattern, coins: [Point]) {
  require are_distinct(coins), every coin in coins { has_code(coin) }
  require pattern.size == coins.size, pattern.codes[..] == listing(coins)
  claim is_permutation(coins, pattern.points())

  codes_are_distinct(coins)
  in_order_is_permutation(codes_of(coins))
}
