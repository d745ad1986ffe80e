#!/usr/bin/env python3
# Hands over a large tree with the built program, $PROGRAM, and then checks where every file is.
# It starts in an empty folder. FILES sets the size, DECISIONS=0 leaves out IT's decisions, and
# CLUTTER=0 leaves out the desktop clutter.
import os
import random
import subprocess
import time

FILES = int(os.environ.get("FILES", 30_000))
FILES_PER_FOLDER = 25
rng = random.Random(1)

people = [f"p{n}" for n in range(5_000)]
gone = set(people[::7])
rosters = {f"project{n}": rng.sample(people, 300 if n == 0 else 12) for n in range(20)}
with open("staff.csv", "w") as out:
    out.write("person,manager,left\nann,p1,2020-01-01\n")
    out.writelines(f"{p},p1,{'2019-01-01' if p in gone else ''}\n" for p in people)
with open("rosters.csv", "w") as out:
    out.write("project,person,role\n")
    out.writelines(f"{name},{p},member\n" for name in rosters for p in rosters[name])

# Each file's readers, or None if it's personal.
readers_of = {}
with open("listing.csv", "w") as out:
    out.write("path,owner,readers,project,kind,edited_by,edited_on\nann,ann,*,,,,\n")
    out.writelines(f"ann/{name},ann,*,{name},,,\n" for name in list(rosters)[:15])
    for n in range(FILES // FILES_PER_FOLDER):
        project = "project0" if n % 2 else rng.choice(list(rosters))
        members = rosters[project]
        is_personal = rng.random() < 0.02
        folder = f"ann/{project}/year{n % 9}/set{n % 31}/{'Private ' if is_personal else ''}{n}"
        os.makedirs(f"tree/{folder}")
        for k in range(FILES_PER_FOLDER):
            path = f"{folder}/{k}.csv"
            open(f"tree/{path}", "w").close()
            readers = rng.sample(members, 2) if rng.random() < 0.01 else members
            cell = f"@{project}" if readers is members else ";".join(readers)
            out.write(f"{path},ann,{cell},,,{rng.choice(members)},2019-{1 + k % 12:02}-01\n")
            readers_of[path] = None if is_personal else readers

records = ["--listing", "listing.csv", "--rosters", "rosters.csv", "--staff", "staff.csv"]

# One folder in five has a decision, and fifty people decline everything.
frozen, declined, given, decliners = set(), {}, {}, set()
if os.environ.get("DECISIONS") != "0":
    records += ["--decisions", "decisions.csv"]
    decliners = set(rosters["project0"][:50])
    with open("decisions.csv", "w") as out:
        out.write("decision,path,project,person\n")
        out.writelines(f"decline,.,,{p}\n" for p in sorted(decliners))
        for path in list(readers_of)[:: 5 * FILES_PER_FOLDER]:
            folder = os.path.dirname(path)
            person = rng.choice(readers_of[path] or people)
            if rng.random() < 0.3:
                frozen.add(folder)
                out.write(f"hold,{folder},,\n")
            elif person in gone or person in decliners or rng.random() < 0.5:
                declined[folder] = person
                out.write(f"decline,{folder},,{person}\n")
            else:
                given[folder] = person
                out.write(f"give,{folder},,{person}\n")

# One folder in three has been browsed.
files_in = {}
for path in readers_of:
    files_in.setdefault(os.path.dirname(path), []).append(path)
browsed = list(files_in)[::3] if os.environ.get("CLUTTER") != "0" else []
for folder in browsed:
    open(f"tree/{folder}/.DS_Store", "w").close()


def run(*arguments):
    start = time.time()
    command = [os.environ["PROGRAM"], *arguments, *records]
    output = subprocess.run(command, check=True, stdout=subprocess.PIPE, text=True).stdout
    print(f"{arguments[0]}: {time.time() - start:.1f} s")
    return output


def files_below(top):
    for folder, _, names in os.walk(top):
        for name in names:
            if name not in ("FORWARDED-ann.txt", ".DS_Store"):
                yield os.path.relpath(f"{folder}/{name}", top)


preview = run("plan", "tree", "--leaver", "ann", "--as-of", "2020-01-01", "--out", "plan.json")
lines = preview.splitlines()
successors = [line.split()[2][:-1] for line in lines if line.startswith("Packet for ")]
os.mkdir("sealed", 0o700)
os.mkdir("packets", 0o755)
for person in successors:
    os.mkdir(f"packets/{person}")
accepts = [f"--accept={person}" for person in successors]
run("apply", "tree", "plan.json", "--to", "packets", "--seal", "sealed", *accepts)

sealed = list(files_below("sealed/personal-ann"))
held = list(files_below("tree"))
handed_over = []
home_of = dict.fromkeys(sealed, "sealed/personal-ann") | dict.fromkeys(held, "tree")
for person in successors:
    assert person not in gone
    for path in files_below(f"packets/{person}/from-ann"):
        assert person in (readers_of[path] or []), (person, path)
        folder = os.path.dirname(path)
        assert person not in decliners and person != declined.get(folder), (person, path)
        assert given.get(folder, person) == person or given[folder] not in readers_of[path]
        handed_over.append(path)
        home_of[path] = f"packets/{person}/from-ann"

assert sorted(sealed + held + handed_over) == sorted(readers_of)
on_hold = {path for path in readers_of if os.path.dirname(path) in frozen}
assert on_hold <= set(held)
assert set(sealed) == {path for path, readers in readers_of.items() if readers is None} - on_hold
assert all(len(readers_of[path]) == 2 for path in set(held) - on_hold)

# Clutter is wherever the rest of its folder is, or stays if that was split.
for folder in browsed:
    homes = {home_of[path] for path in files_in[folder]}
    home = homes.pop() if len(homes) == 1 else "tree"
    assert os.path.exists(f"{home}/{folder}/.DS_Store"), (home, folder)
    counted_in = {"tree": held, "sealed/personal-ann": sealed}.get(home, handed_over)
    counted_in.append(f"{folder}/.DS_Store")

assert lines[1] == (
    f"{len(readers_of) + len(browsed):,} files: "
    f"{len(handed_over):,} in {len(successors):,} packets, "
    f"{len(sealed):,} to seal, {len(held):,} held"
)
print(lines[1])
