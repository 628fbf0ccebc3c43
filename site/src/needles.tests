const silk = Needle { kind: :silk, low: 9 }

test "both ends of the eye count as through" {
  expect [8, 9, 11, 12].map(total => silk.fit(total)) == [:short, :through, :through, :long]
}

test "a needle is in reach if the top faces of all the strands would just make it" {
  expect silk.is_in_reach([Strand { sides: 4 }, Strand { sides: 5 }])
  expect not silk.is_in_reach([Strand { sides: 4 }, Strand { sides: 4 }])
  expect not silk.is_in_reach([])
}

test "a perfect day pays 100 coins" { expect Kind.all.sum(kind => kind.coins) == 100 }

test "a deal has one eye for each needle" (seed: Int) {
  expect deal_eyes(seed).sorted() == [6, 7, 8, 9, 10, 11, 12] and Kind.all.size == 7
}

test "each needle is dealt each eye about as often as the others" {
  deals = List.filled_by(1400, seed => deal_eyes(seed))
  for at in 0..7 {
    // 200 are expected, give or take 13.
    for low in 6..=12 { expect 140 <= deals.count(eyes => eyes[at] == low) <= 260 }
  }
}

test "a splice's odds are those of the first total plus its strand, against the same eye" {
  found = Needle { kind: :sail, low: 7 }.odds([20], start: 4)
  expect found.counts == List.filled(5, 0) + List.filled(20, 1)
  expect (found.short, found.fitting, found.long) == (2, 8, 10)
}
