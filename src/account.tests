import ./samples { cue }

test "a report is read back just as it was made" {
  asked = cue(1, "geyser", each(100, 7777, 50_000), 5000)
  made: List<Report> = [
    :performed(Jet(asked, 100)),
    :reduced(Jet(asked, each(20, 63, 99)), :pump),
    :skipped(asked, :wind),
  ]
  var account = Account()
  account.append(made)
  account.begin_take()
  account.append(made)
  notices = [1, 2].flat_map(take_number => made.map(report => Notice { take_number, report }))
  expect account.page(0, 100) == notices
  expect account.page(2, 2) == notices[2..4] and account.page(6, 100) == []
}
