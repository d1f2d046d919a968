part of counts

spec fn no_listings() -> [Listing] { [] }

// The hash without the factor. It's only for claims, so that no code can give it to the table.
spec fn Visit.hash(self) -> Hash { hash_of(@sum, @turn) }

spec fn all_scattered(table: [Listing], factor: u32) -> [Listing] {
  table.map(listing => Listing { ..listing, hash: listing.hash *% factor })
}

// Each table is the one before it, with that visit added.
spec fn is_replayed(visits: [Visit], links: [Number], tables: [[Listing]]) -> Bool {
  opaque

  claim if result { tables.size == visits.size + 1 }

  tables.size == visits.size + 1
    and links.size == visits.size <= u32.max_value()
    and tables[0] == []
    and every number, visit in visits {
      tables[number + 1] == with_visit(tables[number], visit, links[number], Number(number))
        and (visit.count <= 1
          or tables[number].has(Listing { hash: visit.hash(), number: links[number] }))
    }
}

spec fn with_visit(table: [Listing], visit: Visit, link: Number, number: Number) -> [Listing] {
  if visit.count > 1 {
    renumbered(table, link, number)
  } else {
    table + [Listing { hash: visit.hash(), number }]
  }
}

spec fn repetitions_before(visits: [Visit], number: Int) -> Int {
  require 0 <= number <= visits.size

  visits[..number].count(visit => visit.count > 1)
}

spec fn is_replaced(visits: [Visit], links: [Number], replaced: [Number]) -> Bool {
  links.size == visits.size
    and replaced.size == repetitions_before(visits, visits.size)
    and every number, visit in visits {
      visit.count <= 1 or replaced.get(repetitions_before(visits, number)) == links[number]
    }
}

proof fn lists_the_latest(visits: [Visit], links: [Number], tables: [[Listing]], count: Int) {
  require is_replayed(visits, links, tables), 0 <= count <= visits.size
  decreases count
  claim every listing in tables[count] {
    is_latest(visits, links, count, listing.number)
      and listing.hash == visits[listing.number].hash()
  }

  claim every number in 0..count {
    if is_latest(visits, links, count, number) {
      tables[count].has(Listing { hash: visits[number].hash(), number: Number(number) })
    }
  }

  if count > 0 { lists_the_latest(visits, links, tables, count - 1) }
}

// The real table changes as the one without the factor does.
proof fn refilling_follows(
  visits: [Visit],
  links: [Number],
  tables: [[Listing]],
  factor: u32,
  number: Number,
) {
  require is_replayed(visits, links, tables), number < visits.size

  spec before = all_scattered(tables[number], factor)
  spec after = all_scattered(tables[number + 1], factor)
  spec hash = visits[number].hash() *% factor
  claim links.size == visits.size and every listing in before { listing.number < number }
  claim if visits[number].count > 1 {
    before.has(Listing { hash, number: links[number] })
      and after == renumbered(before, links[number], number)
  } else {
    after == before + [Listing { hash, number }]
  }

  lists_the_latest(visits, links, tables, number)
}

proof fn pushing_keeps_the_replay(
  visits: [Visit],
  links: [Number],
  tables: [[Listing]],
  visit: Visit,
  link: Number,
) {
  require is_replayed(visits, links, tables), visits.size < u32.max_value()

  spec table = tables[visits.size]

  require visit.count <= 1 or table.has(Listing { hash: visit.hash(), number: link })

  claim is_replayed(
    visits + [visit],
    links + [link],
    tables + [with_visit(table, visit, link, Number(visits.size))],
  )
}

proof fn popping_keeps_the_replay(visits: [Visit], links: [Number], tables: [[Listing]]) {
  spec last = visits.size - 1

  require is_replayed(visits, links, tables), last >= 0

  spec newest = Listing { hash: visits[last].hash(), number: Number(last) }
  claim is_replayed(visits[..last], links[..last], tables[..last + 1])
  claim if visits[last].count > 1 {
    tables[last + 1].has(newest)
      and links[last] < last
      and (every listing in tables[last + 1] { listing.number != links[last] })
      and renumbered(tables[last + 1], Number(last), links[last]) == tables[last]
  } else {
    tables[last + 1] == tables[last] + [newest]
  }

  lists_the_latest(visits, links, tables, last)
}
