// Prints what the commands have to say on standard error.
import io
import printf
import ./areas { Areas }
import ./display { file_count }
import ./people { Person }
import ./shortfalls { Shortfall }
import ./tree { MissingRows, Survey }

pub fn warn(message: Str) {
  io.print_error("handover: {printf.replace_control_chars(message)}")
}

pub fn warn_of_survey(survey: Survey, leaver: Str) {
  MissingRows { owned, personal, restricted } = survey.missing
  if not owned.is_empty() {
    warn("listed as {leaver}'s, but not in the tree: {owned.size.with_noun("path", "paths")}")
  }

  for path in personal { warn("marked personal, but not in the tree: {path}") }
  if survey.stray_files > 0 {
    warn("{leaver}'s, but left in other people's folders: {file_count(survey.stray_files)}")
  }

  for path in restricted { warn("restricted, but not in the tree: {path}") }
}

pub fn warn_of_decisions(file: Path, shortfalls: [Shortfall]) {
  for Shortfall { line, problem } in shortfalls { warn("{file.text()}, line {line}: {problem}") }
}

pub fn warn_of_missing_folders(areas: Areas, successors: [Person]) {
  for person in successors {
    if not areas.has_folder_for(person) {
      warn("{person} has no folder in --to, so the packet will be private to you and not to them")
    }
  }
}
