test "a long run of raises keeps few tiers, and putting it back gives up all that it inherited" {
  var branch = Shares.new(2000), giver = Share.new(1500), gainer = Share.new(500)
  _ = giver.offer(branch, 6000)
  branch.grant(edit giver, 6000)
  branch.lower(edit giver, 500)
  (booked, standing) = (branch.booked, gainer.offer(branch, 1))
  for was in 500..1500 {
    branch.raise(edit gainer, was, was + 1)
    expect gainer.lower.size <= max_lower_tiers and gainer.offer(branch, 1) == standing
  }

  expect not branch.is_booked()
  branch.lower(edit gainer, 500)
  expect branch.booked == booked and gainer.offer(branch, 1) == standing
}
