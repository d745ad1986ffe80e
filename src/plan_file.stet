// Saves a plan as JSON, for `show` and `apply` to read later.
import json { Json }
import time
import ./fates { Fate }
import ./inputs { BadInput }
import ./parcels { Parcel, Parcels }
import ./places
import ./planner { Plan }
import ./reasons { Choice }

// A path is saved as one text, and not as a list of names, so that no name can hide a slash.
data SavedParcel { path: Text, is_folder: Bool, files: u32, fate: Fate }

data SavedPlan { leaver: Text, date: time.Date, parcels: List<SavedParcel>, choices: List<Choice> }
SavedPlan is Json { is_saved = true }

pub fn encode(plan: Plan) -> Text {
  saved = SavedPlan {
    leaver: plan.leaver,
    date: plan.date,
    parcels: plan.parcels.map((place, parcel) => SavedParcel {
      path: places.path(place),
      is_folder: parcel.is_folder,
      files: u32(parcel.files),
      fate: parcel.fate,
    }),
    choices: plan.choices,
  }

  "{json.pretty(json.encode(saved))}\n"
}

pub fn decode(contents: [u8]) -> Plan {
  saved = json.decode_saved<SavedPlan>(contents) catch e { fail damaged("{e}") }
  var boundaries = Parcels()
  for SavedParcel { path, is_folder, files, fate } in saved.parcels {
    place = places.parse(path) else fail damaged("\"{path}\" isn't inside the tree")
    if place.is_empty() { fail damaged("the tree itself can't move") }
    if boundaries.has(place) { fail damaged("{path} is in it twice") }
    boundaries[place] = Parcel { is_folder, files, fate }
  }

  for place, _ in boundaries {
    if parcels.only_depth(boundaries, place) is none {
      fail damaged("{places.path(place)} is in it twice")
    }
  }

  Plan { leaver: saved.leaver, date: saved.date, parcels: boundaries, choices: saved.choices }
}

fn damaged(problem: Str) -> BadInput { BadInput { message: "the plan is damaged: {problem}" } }
