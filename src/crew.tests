test "a wait that was saved before there were diaries keeps its tick and its reason, and has no kind" {
  (held_bud_back, cause): (Bool, Cause?) = each((true, some(:held_back)), (false, none))
  expect Departure.upgrade(DepartureV1 { tick: 7, held_bud_back })
    == Departure { tick: 7, kind: none, cause }
}
