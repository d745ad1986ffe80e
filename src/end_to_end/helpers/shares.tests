// Trees that each test lays out for itself, with a staff of four. Ann is the one who has left.
import io
import server/scenarios { write_file }
import /src/main { with_machine }
import ./commands { apply_command, plan_command }
import ./machine { on_disk }

pub const share_staff = "person,manager,left\nann,mia,2025-12-31\nbob,mia,\ncy,ann,\nmia,,\n"
const share_rosters = "project,person,role\ncoral,bob,lead\nkelp,cy,lead\nreef,cy,member\n"
pub const coral_rosters = "project,person,role\ncoral,bob,lead\ncoral,cy,member\n"
pub const coral_rows = "coral,ann,@coral,coral,,,\ncoral/a.txt,ann,@coral,,,,\n"
pub const kelp_rows = "kelp,ann,@kelp,kelp,,,\nkelp/b.txt,ann,@kelp,,,,\n"

pub const plan_share = "{plan_command} --as-of 2026-01-05 --out plan.json"
pub const accept_bob = "{apply_command} --accept bob --to to"

pub const top_note = "tree/FORWARDED-ann.txt"
pub const coral_line = "coral is now kept by bob, at /here/to/bob/from-ann/coral\n"
pub const kelp_line = "kelp is now kept by cy, at /here/to/cy/from-ann/kelp\n"

// Things move to the folders `to` and `vault`.
pub fn with_share(rows: Str, files: [Text], scene: fn()) {
  with_machine(share_staff, share_rosters, rows, files, () => {
    for person in ["bob", "cy", "mia"] { write_file("to/{person}/keep", "") }
    on_disk(() => io.make_private_folders("vault"))
    scene()
  })
}

// The files are in the folder coral. Eli has a leaving date, and Dee has no tie to anything.
pub fn with_coral(rows: Str, files: [Text], scene: fn()) {
  with_share(rows, files.map(file => "coral/{file}"), () => {
    write_file("staff.csv", "{share_staff}dee,mia,\neli,mia,2031-06-30\n")
    write_file("rosters.csv", coral_rosters)
    scene()
  })
}
