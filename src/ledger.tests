test "a statement comes back as it went in, however the pages are cut" (
  terms: List<(ratio.Word, ratio.Word)>,
  page_sizes: List<u8>,
) {
  ends = (terms + [(0xffff_ffff, 1), (1, 0x1_0000_0000)]).map(((a, b)) => Ratio.short(a, b))
  var all = List<Statement>(), pages = List<Page>()
  for size in page_sizes {
    var page = Page {}
    for at in 0..Int(size) {
      low = ends[at % ends.size]
      range = Range { low, high: if at % 3 == 2 { low.times(:short(3, 1)) } else { low } }
      all.push(Statement { left: u32(all.size), right: u32(at), range })
      page.add(all[all.size - 1])
    }

    pages.push(page)
  }

  ledger = Ledger.new(pages)
  expect List.filled_by(ledger.count(), index => ledger.statement(u32(index))) == all
}
