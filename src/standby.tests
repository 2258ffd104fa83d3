import ./election { Stance, strong, weak }

fn on_standby(stance: Stance) -> Advert? {
  Advert { reaches_majority: true, is_on_standby: true, stance }
}

test "a site on standby is passed over for a ready one, even by itself" {
  heard = [on_standby(:undecided), strong(:undecided), strong(:undecided)]
  expect next_advert(each(0..3), heard).nominates(1)
}

test "if no ready site has a majority, the first site on standby that has one is nominated" {
  heard = [weak(:undecided), on_standby(:undecided), on_standby(:undecided), none, none, none]
  expect next_advert(0, heard).nominates(1)
}

test "a site on standby keeps office, and its followers" {
  heard = [strong(:follows(1)), on_standby(:follows(1)), strong(:undecided)]
  expect next_advert(each(0..3), heard).follows(1)
}

// Site 0 is on standby, and hears the same from the others for some ticks.
fn after_hearing(ticks: Int, own: Advert?, others: [Advert?]) -> Advert {
  var heard: List<Advert?> = [own] + others
  for _ in 1..ticks { heard[0] = next_advert(0, heard) }
  next_advert(0, heard)
}

test "a site on standby waits before it takes office, and starts over if it loses a nomination" {
  voters = [weak(:nominates(0)), none]
  waiting = after_hearing(max_ticks_waited, on_standby(:nominates(0)), voters)
  expect waiting.nominates(0) and after_hearing(1, waiting, voters).follows(0)

  dropped = after_hearing(1, waiting, [weak(:nominates(2)), none])
  expect after_hearing(max_ticks_waited, dropped, voters) == Advert {
    ..waiting,
    clocks: Clocks { ticks_waited: max_ticks_waited, ticks_vacant: 2 * max_ticks_waited + 1 },
  }
}

test "a site on standby gives way to a ready one, even at the end of its wait" {
  waiting = after_hearing(max_ticks_waited, on_standby(:nominates(0)), [weak(:nominates(0)), none])
  expect after_hearing(1, waiting, [weak(:nominates(0)), strong(:undecided)]).nominates(2)
}

test "a site on standby gives way for 30 ticks, and then has a ready site's place" {
  others: List<Advert?> = [weak(:nominates(0)), strong(:undecided)]
  overdue = after_hearing(30, on_standby(:undecided), others)
  expect overdue.nominates(2) and after_hearing(2, overdue, others).follows(0)
  expect next_advert(2, [overdue, weak(:undecided), strong(:undecided)]).nominates(0)
}

test "a site on standby gives way again after 15 ticks in a row with a leader, or no majority" {
  vacant = [none, strong(:undecided)]
  pause = [each(weak(:follows(2)), none), none]
  paused = after_hearing(14, after_hearing(30, on_standby(:undecided), vacant), pause)
  expect not paused.gives_way() and after_hearing(1, paused, pause).gives_way()
  expect not after_hearing(14, after_hearing(1, paused, vacant), pause).gives_way()
}

expect next_advert(0, [on_standby(:nominates(0))]).follows(0)
