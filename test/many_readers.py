#!/usr/bin/env python3
# Plans a project whose folder names thousands of readers, as when an export spells a group out, and
# again with a roster in their place. The built program, $PROGRAM, has to print the same preview at
# about the same cost. It starts in an empty folder, and FILES sets the size.
import os
import random
import resource
import subprocess

FILES = int(os.environ.get("FILES", 20_000))
FILES_PER_FOLDER = 20

people = [f"p{n}" for n in range(2_000)]
groups = {"dept": people, "half": people[::2]}
folders = [f"coral/{n}" for n in range(FILES // FILES_PER_FOLDER)]
files = [f"{folder}/{n}.csv" for folder in folders for n in range(FILES_PER_FOLDER)]

with open("staff.csv", "w") as out:
    out.write("person,manager,left\nann,mia,2020-01-01\nmia,,\n")
    out.writelines(f"{p},mia,\n" for p in people)
with open("rosters.csv", "w") as out:
    out.write("project,person,role\ncoral,p0,lead\n")
    out.writelines(f"{name},{p},member\n" for name in groups for p in groups[name])
for folder in folders:
    os.makedirs(f"tree/{folder}")
for file in files:
    open(f"tree/{file}", "w").close()


# Returns the preview, the seconds of processor time and the megabytes.
def plan(rows):
    with open("listing.csv", "w") as out:
        out.write("path,owner,readers,project,kind,edited_by,edited_on\n")
        out.writelines(f"{row},,,\n" for row in rows)

    records = ["--listing", "listing.csv", "--rosters", "rosters.csv", "--staff", "staff.csv"]
    options = ["--leaver", "ann", "--as-of", "2020-01-01", *records]
    with subprocess.Popen(
        [os.environ["PROGRAM"], "plan", "tree", *options],
        stdout=subprocess.PIPE,
        preexec_fn=lambda: resource.setrlimit(resource.RLIMIT_CPU, (30, 30)),
    ) as run:
        preview = run.stdout.read()
        _, status, usage = os.wait4(run.pid, 0)
    seconds, megabytes = usage.ru_utime + usage.ru_stime, usage.ru_maxrss // 1024
    assert status == 0, f"plan stopped after {seconds:.0f} s and {megabytes} MB"
    return preview, seconds, megabytes


def spelled_out(row):
    for name, members in groups.items():
        if f"@{name}" in row:
            row = row.replace(f"@{name}", ";".join(members))
    return row


def compare(case, rows):
    expected, roster_seconds, roster_megabytes = plan(rows)
    preview, seconds, megabytes = plan(map(spelled_out, rows))
    print(f"{case}: {seconds:.1f} s, {megabytes} MB", end="; ")
    print(f"with rosters {roster_seconds:.1f} s, {roster_megabytes} MB")
    assert preview == expected
    assert seconds <= 3 * roster_seconds + 0.5 and megabytes <= 2 * roster_megabytes


rng = random.Random(1)


# Each row has a drawn owner, and each ? in its readers is a drawn person.
def rows_for(paths, readers):
    for path in paths:
        names = [rng.choice(people) if name == "?" else name for name in readers.split(";")]
        yield f"{path},{rng.choice(people)},{';'.join(names)},"


# Without p0 or a group among a file's readers, the work is split and most of it is held.
for of_folders in [None, "*", "@half", "@coral;?;?"]:
    for of_files in ["p0;?", "?;?", "*", "@coral;?"]:
        folder_rows = rows_for(folders, of_folders) if of_folders else []
        rows = [*folder_rows, *rows_for(files, of_files)]
        for project in ["coral", ""]:
            case = f"{project or 'branches'}, folders {of_folders}, files {of_files}"
            compare(case, [f"coral,ann,@dept,{project}", *rows])
