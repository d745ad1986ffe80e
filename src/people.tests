import ./sheets { BadLine }

fn staff_of(rows: Str) -> Staff { Staff.parse("person,manager,left\n{rows}") }
fn rosters_of(rows: Str) -> Rosters { Rosters.parse("project,person,role\n{rows}") }

test "only a listed person with no leaving date is staying" {
  staff = staff_of("ann,,2026-12-31\n Bob ,,\ncy,,2999-01-01\n")
  expect staff.is_staying("bob")
  expect not staff.is_staying(each("ann", "cy", "stranger"))
}

test "a manager who has left is passed over" {
  staff = staff_of("ann,bob,2026-12-31\nbob,cy,2026-01-01\ncy,dee,\ndee,,\n")
  expect staff.staying_manager_of("ann") == "cy"
  expect staff.staying_manager_of("dee") is none
}

test "a loop of people who have left has no manager" {
  staff = staff_of("ann,bob,2026-12-31\nbob,ann,2026-01-01\n")
  expect staff.staying_manager_of("ann") is none
}

test "a second row can't hide that someone has left" {
  expect staff_of("bob,,2026-01-01\nBOB,,\n") fails BadLine {
    line: 3,
    problem: "bob is listed twice",
  }
}

test "a missing column or an unreadable date doesn't mean that someone is staying" {
  expect Staff.parse("person,manager,Left\n") fails BadLine {
    line: 1,
    problem: "the column left is missing",
  }

  expect staff_of("bob,,last May\n") fails BadLine { line: 2, .. }
  expect staff_of("bob,\n") fails BadLine { line: 2, .. }
}

test "an account name can't be a path or a group" {
  expect parse_person(each("", "..", "a/b", "a b", "@lab", "*", "a;b")) fails BadRow { .. }
  expect parse_person("Zoë.Ng@uni.example") == "zoë.ng@uni.example"
}

test "someone who is listed as both lead and member leads" {
  rosters = rosters_of("Coral,bob,Lead\ncoral,bob,member\ncoral,cy,member\n")
  expect rosters.role_of("coral", "bob") == :lead
  expect rosters.role_of("coral", "cy") == :member
  expect rosters.role_of("kelp", "cy") is none
  expect rosters_of("coral,bob,boss\n") fails BadLine {
    line: 2,
    problem: "the role has to be lead or member",
  }
}
