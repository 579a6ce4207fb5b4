import ./tickets
import ./verdict

test "the sample's shortfall is mostly in its second rump" {
  week = finished()
  expect tickets.for_week(week).map(ticket => ticket.unexplained) == [420, 75, 1395, 120, 95, 85]
  expect verdict.for_week(week, 2.0) == :mostly_in([2], 1395, 2190)
}
