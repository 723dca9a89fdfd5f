// Lemmas for the sums in a site's totals and ledger.
part of books

proof fn others_totals_stay(books: Books, totals: Totals, entries: [Entry], entry: Entry) {
  require books.are_totals(totals, entries), totals.site_id != entry.event.site
  claim books.are_totals(totals, entries + [entry])
}

proof fn lines_add_up(entries: [Entry], site: Int, lines: [Line]) {
  spec own = entries.filter(entry => entry.event.site == site)

  require ledger.adds_up(entries), lines.size == own.size
  require every i, line in lines { line.shows(own[i]) }

  claim lines.sum(line => line.change()) == ledger.held(entries, site)
  claim every i, line in lines { line.balance() == lines[..i + 1].sum(each => each.change()) }

  last = entries.last() else return
  lines_add_up(
    entries[..entries.size - 1],
    site,
    if last.event.site == site { lines[..lines.size - 1] } else { lines },
  )
}
