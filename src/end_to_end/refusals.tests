// What makes `apply` refuse: changes since the plan, and things that are in the way.
import io
import server/scenarios { main_host, read_file, remove_file, run_command, write_file }
import /src/fixtures
import ./helpers/commands { apply_command, refused }
import ./helpers/department { apply_all, expect_refusal, listing_rows, whereabouts, with_plan }
import ./helpers/machine {
  Obstacle, contents_of, fate_sealed, fate_to, on_disk, put_obstacle, write_listing,
}

test "nothing moves if the records have changed against the plan" with scenarios {
  with_plan(() => {
    write_listing(listing_rows.replace("1.csv,ann,@coral", "1.csv,ann,bob"))
    expect_refusal("ann/coral/dives/1.csv: its successor isn't allowed to read it")
    write_listing(listing_rows.replace("2.csv,cy,@coral,,", "2.csv,cy,@coral,,personal"))
    expect_refusal("ann/coral/dives/2.csv: it's personal")
    write_listing(listing_rows.replace("kelp,ann", "kelp,cy"))
    expect_refusal("lab/kelp: it isn't ann's")

    write_listing(listing_rows)
    write_file("staff.csv", fixtures.staff_csv.replace("dee,head,", "dee,head,2027-02-28"))
    expect_refusal("lab/kelp/map.txt: its successor isn't on the staff, or has a leaving date")
  })
}

test "nothing moves if a file has been added, or a new name is taken" with scenarios {
  with_plan(() => {
    write_file("tree/lab/kelp/late.txt", "")
    expect_refusal("lab/kelp/late.txt: the listing has no row for it")
    remove_file("tree/lab/kelp/late.txt")

    write_file("out/dee/from-ann/lab/kelp", "")
    expect_refusal("lab/kelp: out/dee/from-ann/lab/kelp already exists")
  })
}

test "a hidden file that's been added stops its folder too" with scenarios {
  with_plan(() => {
    path = each("lab/kelp/.netrc", "lab/kelp/.ssh/key")
    write_file("tree/{path}", "")
    expect_refusal("{path}: the listing has no row for it")
  })
}

test "an edited plan can't get around the rules" with scenarios {
  with_plan(() => {
    plan = read_file("plan.json") else panic("it was saved")
    write_file("plan.json", plan.replace(fate_sealed, fate_to("cy")))
    expect_refusal("ann/coral/Personal/cv.txt: it's personal")
    write_file("plan.json", plan.replace("lab/kelp", "lab/gone"))
    expect_refusal("lab/gone: it's no longer in the tree")
  })
}

test "nothing moves to another file system" with scenarios {
  with_plan(() => {
    main_host().edit_disk(disk => disk.mount("tree/lab"))
    expect_refusal("lab/kelp: it isn't on the same file system as out")
  })
}

test "nothing moves if a successor's folder, or the parcel itself, is another file system"
    with scenarios {
  with_plan(() => {
    (mounted, named) = each(("out/dee", "out/dee"), ("tree/lab/kelp", "out"))
    main_host().edit_disk(disk => disk.mount(mounted))
    expect_refusal("lab/kelp: it isn't on the same file system as {named}")
  })
}

test "nothing moves if a file is where a new path needs a folder" with scenarios {
  with_plan(() => {
    write_file("out/dee/from-ann/lab", "")
    expect_refusal("lab/kelp: out/dee/from-ann/lab is in the way, and isn't a folder")
  })
}

test "a folder that was cleared away after its move can be left out" with scenarios {
  with_plan(() => {
    expect run_command("{apply_command} --accept dee --to out").exit_code == 0
    on_disk(() => io.remove_tree("tree/lab"))
    expect run_command(apply_all)
      == refused("lab/kelp: the folder that it was in is no longer in the tree")
    expect run_command("{apply_all} --except lab").exit_code == 0
  })
}

// Every name that the last packet needs, and some that the sealing does.
table Need    | path: Str {
  old_folder  | "tree/lab"
  old_name    | "tree/lab/kelp"
  note        | "tree/lab/FORWARDED-ann.txt"
  successor   | "out/dee"
  packet      | "out/dee/from-ann"
  new_folder  | "out/dee/from-ann/lab"
  new_name    | "out/dee/from-ann/lab/kelp"
  sealed_base | "vault/personal-ann"
  sealed_deep | "vault/personal-ann/ann/coral"
}

test "whatever is in the way from the start, apply finishes or changes nothing" with scenarios {
  set_time_limit(120s)
  with_plan(() => {
    if each(false, true) {
      expect run_command("{apply_command} --accept dee --to out").exit_code == 0
    }

    put_obstacle(each(Need.all).path, each(Obstacle.all))
    before = contents_of(".")
    run = run_command(apply_all)
    if run.exit_code == 0 {
      expect whereabouts().starts_with("mia vault cy cy cy")
    } else {
      expect run.exit_code == 1
      expect contents_of(".") == before
    }
  })
}
