fn one_round(stops: Size, rack: RackSize) -> Plan { Plan(List<Size?>.filled(stops, 0), rack) }

fn last_slots(plan: Plan) -> List<Int> {
  plan.codes.filter_map(code => plan.passes[plan.passes.size - 1].slot(try code))
}

test "six slots sort 5 doors in one pass, 30 in two and 180 in three" {
  (stops, passes) = each((0, 1), (1, 1), (5, 1), (6, 2), (30, 2), (31, 3), (180, 3), (181, 4))
  expect one_round(stops, 6).passes.size == passes
}

test "with two slots, the first pass only sets aside the mail to check" {
  expect one_round(4, 2).passes.map(pass => Int(pass.slots)) == [1, 2, 2]
}

test "a huge rack is used only as far as it's needed" {
  expect one_round(3, Int.max_value()).check_slot() == 3
}

test "carriers get their own slots in the last pass if there's room" {
  expect last_slots(Plan([0, 0, 0, 0, 1, 2, 2], 4)) == [0, 0, 0, 1, 2, 3, 3]
}

test "carriers share a slot if their own would cost another pass" {
  expect last_slots(Plan([0, 0, 0, 1, 1, 1], 3)) == [0, 0, 1, 1, 2, 2]
}

test "a stop that gets no mail takes no room" {
  expect Plan([none, 0, none, 1, none], 3).codes == [none, 0, none, 1, none]
  expect Plan([none, 0, none, 1, none], 3).passes.size == 1
  expect Plan([none, none], 2).passes.size == 1
}

test "a carrier who gets no mail takes no slot from the others" {
  expect last_slots(Plan([0, none, 2, 2, 2], 3)) == [0, 1, 1, 2]
}
