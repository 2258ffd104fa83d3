// The adverts of a site that hears a majority, and of one that doesn't.
pub fn strong(stance: Stance) -> Advert { Advert { reaches_majority: true, stance } }

pub fn weak(stance: Stance) -> Advert { Advert { reaches_majority: false, stance } }

test "a site counts itself toward a majority, and half isn't enough" {
  idle = weak(:undecided)
  expect next_advert(0, [idle, idle, idle, none]).reaches_majority
  expect not next_advert(0, [idle, idle, none, none]).reaches_majority
}

test "a site nominates the first site that advertises a majority" {
  expect next_advert(2, [weak(:undecided), strong(:undecided), strong(:undecided)]).nominates(1)
  expect next_advert(0, [weak(:undecided), weak(:undecided), none, none]).stance == :undecided
}

test "a site that has just gained a majority doesn't pass itself over" {
  expect next_advert(0, [weak(:undecided), strong(:undecided), none]).nominates(0)
}

test "a majority of nominations wins office" {
  expect next_advert(1, [weak(:nominates(1)), strong(:nominates(1)), none]).follows(1)
  expect next_advert(1, [weak(:undecided), strong(:nominates(1)), none]).nominates(1)
}

test "the followers of a past term don't win a site office" {
  expect next_advert(1, [weak(:follows(1)), strong(:nominates(1)), weak(:follows(1))]).nominates(1)
}

test "a site joins the holder of office rather than nominate an earlier site" {
  expect next_advert(2, [strong(:nominates(0)), strong(:follows(1)), strong(:undecided)]).follows(1)
}

test "a follower ignores a rival until its own leader goes silent" {
  expect next_advert(2, [strong(:follows(0)), strong(:follows(1)), strong(:follows(1))]).follows(1)
  expect next_advert(2, [strong(:follows(0)), none, strong(:follows(1))]).follows(0)
}

test "a winner keeps office while its nominators catch up, and leaves when they go elsewhere" {
  expect next_advert(0, [strong(:follows(0)), strong(:nominates(0)), none]).follows(0)
  expect not next_advert(0, [strong(:follows(0)), strong(:follows(2)), none]).follows(0)
}
