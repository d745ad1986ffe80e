#!/usr/bin/env python3
# Plans a folder in which thousands of colleagues each own a file, as with expense claims, using the
# built program, $PROGRAM. It starts in an empty folder.
import os
import subprocess
import time


def plan(owners, readers, max_keepers, decisions=()):
    people = [f"p{n}" for n in range(owners)]
    with open("staff.csv", "w") as out:
        out.write("person,manager,left\nann,mia,2020-01-01\nmia,,\naudit,mia,\n")
        out.writelines(f"{p},mia,\n" for p in people)
    with open("rosters.csv", "w") as out:
        out.write("project,person,role\nfinance,audit,lead\n")
        out.writelines(f"all,{p},member\n" for p in people)
    tree = f"tree{owners}"
    os.makedirs(f"{tree}/claims", exist_ok=True)
    with open("listing.csv", "w") as out:
        out.write("path,owner,readers,project,kind,edited_by,edited_on\nclaims,ann,@all,,,,\n")
        for p in people:
            open(f"{tree}/claims/{p}.pdf", "w").close()
            out.write(f"claims/{p}.pdf,{p},{readers},,,,\n")

        # Nobody who's staying may read this, so there's no quick end to the search for a keeper.
        open(f"{tree}/claims/summary.pdf", "w").close()
        out.write("claims/summary.pdf,ann,,,,,\n")

    records = ["--listing", "listing.csv", "--rosters", "rosters.csv", "--staff", "staff.csv"]
    options = ["--leaver", "ann", "--max-keepers", str(max_keepers), *records]
    if decisions:
        options += ["--decisions", "decisions.csv"]
        with open("decisions.csv", "w") as out:
            out.write("decision,path,project,person\n")
            out.writelines(f"{row}\n" for row in decisions)

    start = time.time()
    command = [os.environ["PROGRAM"], "plan", tree, *options]
    run = subprocess.run(command, check=True, stdout=subprocess.PIPE, text=True, timeout=30)
    case = f"{owners} owners, readers {readers}, {max_keepers} keepers, {len(decisions)} decisions"
    print(f"{case}: {time.time() - start:.1f} s")
    return run.stdout.splitlines()[1]


for readers in ["ann", "@finance"]:
    assert plan(15_000, readers, 3) == "15,001 files: 3 in 3 packets, 0 to seal, 14,998 held"
for readers in ["*", "@all", "audit;@all"]:
    assert plan(15_000, readers, 3) == "15,001 files: 15,000 in 1 packet, 0 to seal, 1 held"
assert plan(1_000, "ann", 1_000) == "1,001 files: 1,000 in 1,000 packets, 0 to seal, 1 held"

own_files = [f"claims/p{n}.pdf,,p{n}" for n in range(15_000)]
declines = [f"decline,{cells}" for cells in own_files]
assert plan(15_000, "ann", 3, declines) == "15,001 files: 0 in 0 packets, 0 to seal, 15,001 held"
assert plan(15_000, "*", 3, declines) == "15,001 files: 15,000 in 2 packets, 0 to seal, 1 held"
declines = [f"decline,.,,p{n}" for n in range(300)]
assert plan(15_000, "*", 3, declines) == "15,001 files: 15,000 in 1 packet, 0 to seal, 1 held"
gifts = [f"give,{cells}" for cells in own_files[:3_000]]
assert plan(3_000, "ann", 3, gifts) == "3,001 files: 3,000 in 3,000 packets, 0 to seal, 1 held"
