// Writes a plan out for people to read.
import ./display { file_count, printable }
import ./fates { Fate, StayReason }
import ./parcels { Parcel }
import ./people { Person }
import ./places
import ./planner { Plan }

pub fn whole(plan: Plan) -> Text {
  successors = plan.successors()
  total = count_files(plan, _ => true)
  handed_over = count_files(plan, fate => fate is :hand_over(_))
  sealed = count_files(plan, fate => fate is :seal)
  staying = count_files(plan, fate => fate is :stay(_))

  var lines: List<Text> = [
    title_of(plan),
    "{file_count(total)}: {handed_over.with_commas()} in {successors.size.with_noun("packet", "packets")}, "
      + "{sealed.with_commas()} to seal, {staying.with_commas()} held",
  ]

  for successor in successors { lines.append(packet_lines(plan, successor)) }
  lines.append(section(plan, :seal, "Personal, for the sealed holding area"))
  for reason in StayReason.all {
    lines.append(section(plan, :stay(reason), "Held in place, {reason.phrase}"))
  }

  printable(lines)
}

// This lists no file outside the packet, so it can be sent to the successor.
pub fn packet(plan: Plan, successor: Person) -> Text {
  printable([title_of(plan)] + packet_lines(plan, successor))
}

fn title_of(plan: Plan) -> Text {
  "Handover of {plan.leaver}'s folders, planned on {plan.date}"
}

fn packet_lines(plan: Plan, successor: Person) -> List<Text> {
  var lines = section(plan, :hand_over(successor), "Packet for {successor}")
  for choice in plan.choices {
    if choice.successor != successor { continue }
    share = "{choice.files.with_commas()} of {file_count(choice.all_files)}"
    lines.push("  Why, for {choice.subject} ({share}):")
    for reason in choice.reasons { lines.push("    - {reason}") }
  }

  lines
}

fn section(plan: Plan, fate: Fate, title: Str) -> List<Text> {
  members = plan.parcels.filter_map((place, parcel) => {
    if parcel.fate == fate { "  {label(place, parcel)}" } else { none }
  })

  if members.is_empty() { return [] }

  heading: List<Text> = ["", "{title}: {file_count(count_files(plan, other => other == fate))}"]
  heading + members.sorted()
}

fn label(place: [Text], parcel: Parcel) -> Text {
  if parcel.is_folder {
    "{places.path(place)}/ ({file_count(parcel.files)})"
  } else {
    places.path(place)
  }
}

fn count_files(plan: Plan, is_counted: fn(Fate) -> Bool) -> Int {
  var count = 0
  for _, parcel in plan.parcels {
    if is_counted(parcel.fate) { count += parcel.files }
  }

  count
}
