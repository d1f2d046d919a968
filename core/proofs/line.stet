part of line

pub proof fn same_is_an_equivalence(a: Position, b: Position, c: Position) {
  claim a.is_same_as(a) and a.is_same_as(b) == b.is_same_as(a)
  claim if a.is_same_as(b) { c.is_same_as(a) == c.is_same_as(b) }

  shape.alike_is_symmetric(a.pieces, b.pieces)
  if a.is_same_as(b) and c.is_same_as(a) { shape.alike_is_transitive(c.pieces, a.pieces, b.pieces) }
}

pub proof fn same_has_one_sum(a: Position, b: Position) {
  claim if a.is_same_as(b) { sum_of(a.pieces) == sum_of(b.pieces) }

  if a.is_same_as(b) { polynomial.sliding_keeps_the_sum(a.pieces, b.pieces) }
}

pub proof fn has_the_visit(line: [Position], visits: [Visit], links: [Number], number: Int) {
  require are_counted(line, visits, links), 0 <= number < visits.size
  claim links.size == visits.size and is_counted(line, number, visits[number], links[number])
}

// A visit is only about the positions up to its own.
pub proof fn ignores_the_rest(
  line: [Position],
  other: [Position],
  number: Int,
  visit: Visit,
  link: Number,
) {
  require is_counted(line, number, visit, link)
  require number < other.size, other[..number + 1] == line[..number + 1]
  claim is_counted(other, number, visit, link)
}

pub proof fn keeps_the_first(
  line: [Position],
  visits: [Visit],
  links: [Number],
  other: [Position],
  count: Int,
) {
  require are_counted(line, visits, links), 0 <= count <= min(visits.size, links.size)
  require count <= min(line.size, other.size), other[..count] == line[..count]
  claim are_counted(other, visits[..count], links[..count])
}

pub proof fn adds_a_visit(
  line: [Position],
  visits: [Visit],
  links: [Number],
  visit: Visit,
  link: Number,
) {
  require are_counted(line, visits, links), is_counted(line, visits.size, visit, link)
  claim are_counted(line, visits + [visit], links + [link])
  claim if visit.count > 1 {
    is_latest(visits, links, visits.size, link)
      and visits[link].sum == visit.sum
      and visits[link].turn == visit.turn
  }

  if visit.count > 1 { previous_is_latest(line, visits, links, link) }
}

// So the table of latest visits has the one that the next position repeats.
pub proof fn previous_is_latest(line: [Position], visits: [Visit], links: [Number], previous: Int) {
  require are_counted(line, visits, links), is_previous(line, visits.size, previous)
  claim is_latest(visits, links, visits.size, previous)
  claim visits[previous].sum == sum_of(line[visits.size].pieces)
    and visits[previous].turn == line[visits.size].turn

  same_has_one_sum(line[previous], line[visits.size])
  prove every later in previous + 1..visits.size {
    visits[later].count <= 1 or links[later] != previous
  } by {
    same_is_an_equivalence(line[previous], line[later], line[later])
    same_is_an_equivalence(line[previous], line[visits.size], line[later])
  }
}

pub proof fn latest_is_previous(line: [Position], visits: [Visit], links: [Number], latest: Int) {
  require are_counted(line, visits, links), visits.size < line.size
  require is_latest(visits, links, visits.size, latest), line[latest].is_same_as(line[visits.size])
  claim is_previous(line, visits.size, latest)

  now = line[visits.size]
  if line[latest + 1..visits.size].find_where(each => each.is_same_as(now)) is some(skipped) {
    next = latest + 1 + skipped
    prove every between in latest..next {
      line[between].is_same_as(line[next]) == (between == latest)
    } by {
      same_is_an_equivalence(line[next], now, line[between])
    }

    counts_one_more(line, next, latest)
  }
}

pub proof fn counts_one_more(line: [Position], number: Int, previous: Int) {
  require is_previous(line, number, previous)

  spec earlier = times_in(line[..previous + 1], line[previous])
  claim times_in(line[..number + 1], line[number]) == earlier + 1 and 1 <= earlier <= previous + 1

  prove every each in line {
    each.is_same_as(line[previous]) == each.is_same_as(line[number])
  } by {
    same_is_an_equivalence(line[previous], line[number], each)
  }
}

pub proof fn is_new_or_has_a_previous(line: [Position], number: Int) {
  require 0 <= number < line.size
  claim times_in(line[..number + 1], line[number]) == 1
    or any previous in 0..number { is_previous(line, number, previous) }

  same_is_an_equivalence(line[number], line[number], line[number])
  if line[..number].find_last_where(each => each.is_same_as(line[number])) is some(previous) {
    prove is_previous(line, number, previous)
  }
}

pub proof fn same_is_interchangeable(a: Position) {
  claim a.is_same_as(a)
  claim every b: Position { a.is_same_as(b) == b.is_same_as(a) } by {
    same_is_an_equivalence(a, b, b)
  }

  claim every b: Position {
    every c: Position { not a.is_same_as(b) or c.is_same_as(a) == c.is_same_as(b) }
  }
}
