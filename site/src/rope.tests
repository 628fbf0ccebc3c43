fn loose(sides: Sides) -> Strand { Strand { sides } }
fn picked(sides: Sides) -> Strand { Strand { sides, is_picked: true } }

const sample: List<Strand> = [loose(6), picked(20), picked(3)]

test "the thread is the picked strands, and the rest are spare" {
  expect thread(sample) == [20, 3]
  expect spare(sample) == [loose(6)]
  expect total_sides(sample) == 29
}

test "a toggle moves one strand into the thread or out of it" {
  expect reworked(sample, :toggle(0)) == [picked(6), picked(20), picked(3)]
  expect reworked(sample, :toggle(2)) == [loose(6), picked(20), loose(3)]
}

test "both pieces of a split stay where the strand was" {
  expect reworked(sample, :split(1, 7)) == [loose(6), picked(7), picked(13), picked(3)]
  expect reworked(sample, :split(0, 4)) == [loose(4), loose(2), picked(20), picked(3)]
}

test "a trim shortens one strand" {
  expect reworked(sample, :trim(1, 12)) == [loose(6), picked(12), picked(3)]
}

test "a twist is the same in either order, and stays in the thread" {
  expect reworked(sample, each(Move.twist(0, 2), Move.twist(2, 0))) == [picked(9), picked(20)]
}

test "no move makes a strand of under 2 sides or over 20" {
  move =
    each(Move.split(0, 1), Move.split(0, 5), Move.split(2, 2), Move.trim(0, 1), Move.twist(1, 2))
  expect reworked(sample, move) is none
}

test "a trim has to cut something off, and a twist needs two strands" {
  move = each(Move.trim(0, 6), Move.trim(0, 7), Move.twist(0, 0), Move.twist(0, 3), Move.toggle(-1))
  expect reworked(sample, move) is none
}
