import ./samples { cue }

test "a report is read back just as it was made" {
  asked = cue(1, "geyser", each(100, 7777, 50_000), 5000)
  made: List<Report> = [
    :performed(Jet(asked, 100)),
    :reduced(Jet(asked, each(20, 63, 99)), :pump),
    :skipped(asked, :wind),
  ]
  var account = Account()
  account.append(made)
  expect account.page(0, 100) == made
  expect account.page(1, 1) == made[1..2] and account.page(3, 100) == []
}
