// Options and inputs that stop a command before it changes anything.
import file_details
import system
import server/scenarios { CommandResult, run_command, write_file }
import /src/fixtures
import ./helpers/commands { apply_command, decided, plan_command, records, stopped }
import ./helpers/department {
  all_moved, apply_all, full_preview, listing_rows, unmoved, whereabouts, with_department,
  with_plan,
}
import ./helpers/machine { contents_of, on_disk, write_decisions, write_listing }
import ./helpers/shares { accept_bob, coral_rows, plan_share, with_coral }

test "plan refuses a wrong leaver, tree or record" with scenarios {
  with_department(() => {
    expect run_command("plan tree --leaver anne {records}")
      == stopped(2, "anne isn't in the staff list")
    expect run_command("plan tree --leaver mia {records}")
      == stopped(2, "mia has no leaving date in the staff list")
    expect run_command("plan tree --leaver gus {records}")
      == stopped(2, "the tree has no folder of gus's")
    expect run_command("plan forest --leaver ann {records}")
      == stopped(2, "forest: no such file or folder")
    expect run_command("{plan_command} --max-keepers 0").exit_code == 2

    write_listing("ann,ann,,,,,\nann,ann,,,,,")
    expect run_command(plan_command) == stopped(2, "listing.csv, line 3: ann is listed twice")
  })
}

test "plan stops if the listing has a folder of the leaver's below a link" with scenarios {
  with_department(() => {
    on_disk(() => file_details.make_symlink("ann", "tree/old"))

    write_listing("{listing_rows}old/coral,ann,,,,,")
    expect run_command(plan_command)
      == stopped(2, "tree/old: it's a symbolic link, which isn't followed")
  })
}

test "a personal mark below a link still stops plan if it's in the leaver's folders"
    with scenarios {
  with_department(() => {
    on_disk(() => file_details.make_symlink("coral", "tree/ann/old"))

    write_listing("{listing_rows}ann/old/dives,ann,*,,personal,,")
    expect run_command(plan_command)
      == stopped(2, "tree/ann/old: it's a symbolic link, which isn't followed")
  })
}

test "a plan isn't saved over a record or a file in the tree" with scenarios {
  with_department(() => {
    for path in ["./staff.csv", "rosters.csv", "listing.csv", "tree/lab/rota.txt"] {
      expect run_command("{plan_command} --out {path}")
        == stopped(2, "--out can't be one of the records, or be in the tree")
    }
  })
}

test "a plan isn't saved in the tree through a link, even one to a new name" with scenarios {
  with_department(() => {
    target = system.any_path(each("tree/lab/rota.txt", "tree/lab/plan.json"))
    on_disk(() => file_details.make_symlink(target, "plan.json"))

    before = contents_of("tree")
    expect run_command("{plan_command} --out plan.json").exit_code == 2
    expect contents_of("tree") == before
  })
}

test "the decisions have to be there, and a plan isn't saved over them" with scenarios {
  with_plan(() => {
    expect run_command("{apply_all} {decided}")
      == stopped(2, "decisions.csv: no such file or folder")

    write_decisions("")
    expect run_command("{plan_command} {decided}") == CommandResult { stdout: full_preview }
    expect run_command("{plan_command} {decided} --out decisions.csv")
      == stopped(2, "--out can't be one of the records, or be in the tree")
  })
}

test "apply waits for the leaving date, and has to be told what's accepted" with scenarios {
  with_plan(() => {
    expect run_command(apply_command).exit_code == 2
    expect run_command("{apply_command} --accept cy").exit_code == 2
    expect run_command("{apply_all} --accept bob") == stopped(2, "the plan has no packet for bob")
    write_file("staff.csv", fixtures.staff_csv.replace("2026-12-31", "2027-03-02"))
    expect run_command(apply_all) == stopped(2, "ann doesn't leave until 2027-03-02")
    expect whereabouts() == unmoved
  })
}

test "apply goes by today's date, and may run on the leaving date itself" with scenarios {
  with_plan(() => {
    write_file("staff.csv", fixtures.staff_csv.replace("2026-12-31", "2027-03-02"))
    expect run_command("{plan_command} --as-of 2027-03-02 --out plan.json").exit_code == 0
    expect run_command(apply_all) == stopped(2, "ann doesn't leave until 2027-03-02")

    write_file("staff.csv", fixtures.staff_csv.replace("2026-12-31", "2027-03-01"))
    expect run_command(apply_all).exit_code == 0
    expect whereabouts() == all_moved
  })
}

test "the leaver is checked first, then the tree, then the decisions, and then the areas"
    with scenarios {
  with_plan(() => {
    write_decisions("hold,kelp,,")
    bad_hold = stopped(2, "decisions.csv, line 2: kelp wasn't found in the tree")
    no_tree = stopped(2, "nowhere: no such file or folder")
    expect run_command("plan nowhere --leaver ann {records} {decided}") == no_tree
    expect run_command("plan nowhere --leaver mia {records} {decided}")
      == stopped(2, "mia has no leaving date in the staff list")

    options = "plan.json {records} {decided} --accept cy --to gone"
    expect run_command("apply tree {options}") == bad_hold
    expect run_command("apply nowhere {options}") == no_tree
    write_file("staff.csv", fixtures.staff_csv.replace("2026-12-31", "2999-01-01"))
    expect run_command("apply {each("tree", "nowhere")} {options}")
      == stopped(2, "ann doesn't leave until 2999-01-01")
  })
}

test "an --except that leaves the tree is refused" with scenarios {
  with_plan(() => {
    expect run_command("{apply_all} --except ../tree/lab/kelp")
      == stopped(2, "--except ../tree/lab/kelp isn't a path in the tree")
    expect whereabouts() == unmoved
  })
}

fn expect_repeat_refused(command: Str, option: Str) {
  before = contents_of(".")
  run = run_command(command)
  expect (run.exit_code, run.stdout) == (2, "")
  expect run.stderr.contains("{option} was given twice")
  expect contents_of(".") == before
}

test "a second file of decisions doesn't take the place of the first" with scenarios {
  rows = "{coral_rows}coral/ethics/b.txt,ann,*,,,,\n"
  with_coral(rows, ["a.txt", "ethics/b.txt"], () => {
    write_decisions("hold,coral/ethics,,")
    write_file("declines.csv", "{fixtures.decisions_header}decline,coral,,cy")
    expect run_command(plan_share).exit_code == 0
    command = each("{plan_command} --out new.json", Text(accept_bob))
    expect_repeat_refused("{command} {decided} --decisions declines.csv", "--decisions")
  })
}

test "only --accept and --except may be repeated, even with the same value" with scenarios {
  (command, options) = each(
    ("plan tree", "--leaver ann {records} {decided} --max-keepers 2 --as-of 2027-01-01 --out new"),
    ("show plan.json", Text("--for cy")),
    ("apply tree plan.json", "{records} {decided} --accept cy --to out --seal vault --except lab"),
  )

  with_plan(() => {
    write_decisions("")
    for pair in options.words().list().chunks(2) {
      repeated = "{command} {options} {pair.join("=")}"
      if pair[0] is "--accept" | "--except" {
        expect run_command(repeated).exit_code == 0
      } else {
        expect_repeat_refused(repeated, pair[0])
      }
    }
  })
}
