type MoveCount = Int where 3 <= it <= 8

fn four_coins() -> List<Puzzle> { offers.find_all(4, 8, 200) }

fn any_of(size: DeckSize) -> Request { Request { size, moves: MoveRange {}, done: Set() } }

fn titles(deck: [Puzzle]) -> List<Text> {
  deck.map(puzzle => "{puzzle.start.name} to {puzzle.goal.name}")
}

test "a range is read from one number or two" {
  (a, b) = (each(0..=10), each(0..=10))
  expect MoveRange.read("{a}-{b}")?.text() == if 3 <= a <= b <= 8 { "{a}-{b}" } else { none }
  expect MoveRange.read("{a}") == MoveRange.read("{a}-{a}")
}

expect MoveRange.read(
  each("", "-", "5-", "-5", "3--5", "3-4-5", "3 - 5", "+3", "4.0", "3-99999999999999999999")
) is none

test "a deck is listed by moves, then start, then goal, and is short when no more fit" {
  expect titles(choose(four_coins(), any_of(each(7, 8, 200)), 1)) == [
    "Boot to Line",
    "Diamond to Hockey stick",
    "Diamond to Zigzag",
    "Propeller to Hockey stick",
    "Propeller to Zigzag",
    "Diamond to Line",
    "Propeller to Line",
  ]
}

test "the move counts take turns, until one runs out" {
  dealt = deal(four_coins(), any_of(7), each(1, 2, 3))
  expect dealt.map(puzzle => puzzle.answer.size) == [3, 4, 3, 4, 3, 3, 3]
}

test "a puzzle that's offered twice is dealt once, and an empty offer makes an empty deck" {
  expect choose(four_coins() + four_coins(), any_of(14), 1) == choose(four_coins(), any_of(7), 1)
  expect choose([], any_of(4), 1).is_empty()
}

test "a puzzle that's done doesn't rule out itself backward" {
  request = Request { ..any_of(200), done: Set.of([Names { start: "Bowl", goal: "Crescent" }]) }
  deck = titles(choose(offers.find_all(5, 3, 200), request, 1))
  expect deck.has("Crescent to Bowl") and not deck.has("Bowl to Crescent")
}

test "the seed decides among the least used, and favors surprise" {
  offered = offers.find_all(5, 8, 200)
  expect choose(offered, any_of(9), 1) == choose(offered, any_of(9), 1)
  expect choose(offered, any_of(9), 1) != choose(offered, any_of(9), 2)

  // A move more of surprise makes a puzzle three times as likely, so this expects about 750.
  pair = [2, 3].map(surprise => {
    offered.first_where(puzzle => puzzle.answer.size == 4 and 4 - puzzle.out_of_place() == surprise)
      else panic("five coins have both")
  })

  firsts = List.filled_by(1000, seed => choose(pair, any_of(1), seed)[0])
  expect 700 < firsts.count(first => first == pair[1]) < 800
}

const boot_to_line = Names { start: "Boot", goal: "Line" }

test "a named puzzle doesn't use up its move count's turn" {
  dealt = deal(four_coins(), Request { ..any_of(4), named: Set.of([boot_to_line]) }, each(1, 2, 3))
  expect dealt[0].names() == boot_to_line
  expect dealt.map(puzzle => puzzle.answer.size) == [3, 3, 4, 3]
}

test "a named puzzle that's done, out of range or not on offer is refused" {
  asked = Request { ..any_of(4), named: Set.of([boot_to_line]) }
  (offered, request) = each(
    (four_coins(), Request { ..asked, done: asked.named }),
    (four_coins(), Request { ..asked, moves: MoveRange { fewest: 4 } }),
    (four_coins().filter(puzzle => puzzle.start.name != "Boot"), asked),
    (List<Puzzle>(), asked),
  )
  expect choose(offered, request, 1) fails Unavailable {
    names: Names { start: "Boot", goal: "Line" },
  }
}

test "every puzzle is the same when it's named as when it's dealt by chance" {
  offered = offers.find_all(each(4, 5, 6), 8, 200)
  for puzzle in choose(offered, any_of(200), 1) {
    expect choose(offered, Request { ..any_of(1), named: Set.of([puzzle.names()]) }, 2) == [puzzle]
  }
}

// Deals by NOTES.md's rules, from a pile for each move count, and lets the deck break the ties.
fn expect_dealt_by_the_rules(dealt: [Puzzle], offered: [Puzzle], request: Request) {
  var piles = List.filled(9, List<Puzzle>())
  for puzzle in offered {
    is_done = request.done.has(Names { start: puzzle.start.name, goal: puzzle.goal.name })
    is_named = request.named.has(puzzle.names())
    if not is_done and not is_named { piles[puzzle.answer.size].push(puzzle) }
  }

  var uses = Map<Text, Int>(), next = request.named.size
  expect Set.of(dealt[..next].map(puzzle => puzzle.names())) == request.named
  for puzzle in dealt[..next] {
    expect offered.has(puzzle)
    for role in roles(puzzle) { uses.increment(role) }
  }

  for _round in 0..request.size {
    for moves in request.moves.fewest..=request.moves.most {
      if next == request.size or piles[moves].is_empty() { continue }
      scores = piles[moves].map(puzzle => roles(puzzle).sum(role => uses.get(role) else 0))
      at = piles[moves].find(dealt[next]) else panic("it isn't from the pile whose turn it is")
      expect scores.all(score => scores[at] <= score)
      for role in roles(piles[moves].remove(at)) { uses.increment(role) }
      next += 1
    }
  }

  expect next == dealt.size
}

fn roles(puzzle: Puzzle) -> List<Text> { ["start {puzzle.start.name}", "goal {puzzle.goal.name}"] }

test "any request is dealt named puzzles first, then each move count in turn, least used first" (
  size: DeckSize,
  a: MoveCount,
  b: MoveCount,
  done: List<u8>,
  picks: List<u8>,
  seed: Int,
) {
  set_time_limit(120s)
  offered = offers.find_all(each(5, 6), 8, 60)
  request = Request {
    size,
    moves: MoveRange { fewest: min(a, b), most: max(a, b) },
    done: Set.of(done.map(at => offered[at % offered.size].names())),
  }

  expect_dealt_by_the_rules(deal(offered, request, seed), offered, request)

  allowed = offered.filter(puzzle => request.allows(puzzle))
  if allowed.is_empty() { return }
  named = picks.first_items(size).map(at => allowed[at % allowed.size].names())
  naming = Request { ..request, named: Set.of(named) }
  expect_dealt_by_the_rules(deal(offered, naming, seed), offered, naming)
  expect choose(offered, Request { ..request, named: Set.of(named.reversed()) }, seed)
    == choose(offered, naming, seed)
}

test "the five move counts of six coins take turns, and each deals its least used shapes" {
  offered = offers.find_all(6, 8)
  expect Set.of(offered.map(puzzle => puzzle.answer.size)).size == 5
  for size in [1, 4, 30, 200] {
    for moves in [
      MoveRange {},
      MoveRange { fewest: 4, most: 6 },
      MoveRange { fewest: 7, most: 8 },
    ] {
      request = Request { ..any_of(size), moves }
      expect_dealt_by_the_rules(deal(offered, request, size), offered, request)
    }
  }
}
