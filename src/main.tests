// Runs the real main on a simulated machine, whose date is 2027-03-01. The tests that do so are in
// end_to_end/, with a file for each topic, and what they share is in end_to_end/helpers/.
import server/scenarios { write_file }
import ./end_to_end/helpers/machine { write_listing }

// Starts a machine that has these records and this tree. Each file of the tree holds its own path.
pub fn with_machine(staff: Str, rosters: Str, rows: Str, files: [Text], scene: fn()) {
  scenarios.run(main, autostart: false, () => {
    write_file("staff.csv", staff)
    write_file("rosters.csv", rosters)
    write_listing(rows)
    for path in files { write_file("tree/{path}", path) }
    scene()
  })
}
