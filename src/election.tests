fn strong(stance: Stance) -> Advert? { Advert { reaches_majority: true, stance } }

fn weak(stance: Stance) -> Advert? { Advert { reaches_majority: false, stance } }

test "a site counts itself toward a majority, and half isn't enough" {
  idle = weak(:undecided)
  expect next_advert(0, [idle, idle, idle, none]).reaches_majority
  expect not next_advert(0, [idle, idle, none, none]).reaches_majority
}

test "a site nominates the first site that advertises a majority" {
  expect next_advert(2, [weak(:undecided), strong(:undecided), strong(:undecided)]).nominates(1)
  expect next_advert(0, [weak(:undecided), weak(:undecided), none, none]).stance == :undecided
}

test "a site that has just gained a majority doesn't pass itself over" {
  expect next_advert(0, [weak(:undecided), strong(:undecided), none]).nominates(0)
}

test "a majority of nominations wins office" {
  expect next_advert(1, [weak(:nominates(1)), strong(:nominates(1)), none]).follows(1)
  expect next_advert(1, [weak(:undecided), strong(:nominates(1)), none]).nominates(1)
}

test "the followers of a past term don't win a site office" {
  expect next_advert(1, [weak(:follows(1)), strong(:nominates(1)), weak(:follows(1))]).nominates(1)
}

test "a site joins the holder of office rather than nominate an earlier site" {
  expect next_advert(2, [strong(:nominates(0)), strong(:follows(1)), strong(:undecided)]).follows(1)
}

test "a follower ignores a rival until its own leader goes silent" {
  expect next_advert(2, [strong(:follows(0)), strong(:follows(1)), strong(:follows(1))]).follows(1)
  expect next_advert(2, [strong(:follows(0)), none, strong(:follows(1))]).follows(0)
}

test "a winner keeps office while its nominators catch up, and leaves when they go elsewhere" {
  expect next_advert(0, [strong(:follows(0)), strong(:nominates(0)), none]).follows(0)
  expect not next_advert(0, [strong(:follows(0)), strong(:follows(2)), none]).follows(0)
}

fn on_standby(stance: Stance) -> Advert? {
  Advert { reaches_majority: true, is_on_standby: true, stance }
}

test "a site on standby is passed over for a ready one, even by itself" {
  heard = [on_standby(:undecided), strong(:undecided), strong(:undecided)]
  expect next_advert(each(0..3), heard).nominates(1)
}

test "if no ready site has a majority, the first site on standby that has one is nominated" {
  heard = [weak(:undecided), on_standby(:undecided), on_standby(:undecided), none, none, none]
  expect next_advert(0, heard).nominates(1)
}

test "a site on standby keeps office, and its followers" {
  heard = [strong(:follows(1)), on_standby(:follows(1)), strong(:undecided)]
  expect next_advert(each(0..3), heard).follows(1)
}

// Site 0 is on standby, and hears the same from the others for some ticks.
fn after_hearing(ticks: Int, own: Advert?, others: [Advert?]) -> Advert {
  var heard: List<Advert?> = [own] + others
  for _ in 1..ticks { heard[0] = next_advert(0, heard) }
  next_advert(0, heard)
}

test "a site on standby waits before it takes office, and starts over if it loses a nomination" {
  voters = [weak(:nominates(0)), none]
  waiting = after_hearing(standby_wait, on_standby(:nominates(0)), voters)
  expect waiting.nominates(0) and after_hearing(1, waiting, voters).follows(0)

  dropped = after_hearing(1, waiting, [weak(:nominates(2)), none])
  expect after_hearing(standby_wait, dropped, voters)
    == Advert { ..waiting, deferral: Deferral { ticks: 2 * standby_wait + 1 } }
}

test "a site on standby gives way to a ready one, even at the end of its wait" {
  waiting = after_hearing(standby_wait, on_standby(:nominates(0)), [weak(:nominates(0)), none])
  expect after_hearing(1, waiting, [weak(:nominates(0)), strong(:undecided)]).nominates(2)
}

test "a site on standby gives way for 30 ticks, and then has a ready site's place" {
  others = [weak(:nominates(0)), strong(:undecided)]
  overdue = after_hearing(30, on_standby(:undecided), others)
  expect overdue.nominates(2) and after_hearing(2, overdue, others).follows(0)
  expect next_advert(2, [overdue, weak(:undecided), strong(:undecided)]).nominates(0)
}

test "it gives way again after 15 ticks in a row under a leader, or without a majority" {
  vacant = [none, strong(:undecided)]
  pause = [each(weak(:follows(2)), none), none]
  paused = after_hearing(14, after_hearing(30, on_standby(:undecided), vacant), pause)
  expect not paused.gives_way() and after_hearing(1, paused, pause).gives_way()
  expect not after_hearing(14, after_hearing(1, paused, vacant), pause).gives_way()
}

expect next_advert(0, [on_standby(:nominates(0))]).follows(0)
