# Runs the built program on a building, and has all that it saves and prints checked.
import os
import random
import re
import shutil
import subprocess
import sys
from collections import Counter
from pathlib import Path

from checks import check_colors, check_notice, check_parts, check_pipes, check_risers
from model import file_for, find_warnings, folded
from pictures import Picture, as_read, find_stretches


def run_program(*args):
    run = subprocess.run([os.environ["PROGRAM"], *args], capture_output=True, encoding="utf-8")
    assert run.returncode in (0, 1), run.stderr
    return run


# The warnings are for the whole building, whichever jobs were run.
def check_stderr_and_exit_code(building, run, left_out):
    lines = [f"warning: {warning}" for warning in find_warnings(building)]
    if left_out:
        lines.append(f"there's no shutoff for {', '.join(left_out)}")
    assert as_read(run.stderr, building.all_names()) == "".join(f"risers: {line}\n" for line in lines), (run.stderr, lines)
    assert run.returncode == (1 if left_out else 0)


# Returns what's printed above the notices, the notices, and the picture of the building.
def check_run(building, folder, rng):
    building.shuffle_floors(rng)
    building.write("records", rng)
    run = run_program("records", folder)
    heading, *notices = as_read(run.stdout, building.all_names()).removesuffix("\n").split("\n\n")
    assert len(os.listdir(folder)) - 1 == len(notices) == len(building.apartments)

    overview = Picture(f"{folder}/building.svg", building.all_names())
    check_parts(building, overview)
    stretches = find_stretches(overview)
    check_pipes(building, overview, stretches)
    check_risers(building, overview, stretches, heading)
    check_colors(building, overview, stretches)

    left_out = []
    for apartment, notice in zip(building.apartments, notices):
        if not check_notice(building, apartment, notice, folder, overview, stretches):
            left_out.append(apartment)
    check_stderr_and_exit_code(building, run, left_out)
    return heading, notices, overview


# Tries --only on each apartment and feed, after a full run into `folder`. Returns the feeds' notices.
def check_jobs(building, folder, notices, overview):
    files = {job: file_for(building, job) for job in building.jobs()}
    assert len(set(map(folded, files.values()))) == len(files), files

    stretches = find_stretches(overview)
    feed_notices = []
    for index, job in enumerate(building.jobs()):
        run = run_program("records", "job", "--only", job.swapcase())
        notice = as_read(run.stdout, building.all_names()).removesuffix("\n")
        assert os.listdir("job") == [files[job]]
        if job in building.feeds:
            check_notice(building, job, notice, "job", overview, stretches)
            feed_notices.append(notice)
        else:
            assert notice == notices[index], notice
            assert Path("job", files[job]).read_bytes() == Path(folder, files[job]).read_bytes(), job
        check_stderr_and_exit_code(building, run, [job] if notice.startswith("NO SHUTOFF") else [])
        shutil.rmtree("job")
    return feed_notices


# Each of `makers` makes one building, with its position as the seed. One that has feeds is tried with
# --only too. `count_cases` says how often each kind of case came up in a building, and each total
# has to be `at_least` that many.
def check_random_buildings(makers, count_cases, at_least):
    seen = Counter()
    for seed, make in enumerate(makers):
        rng = random.Random(seed)
        building = make(rng)
        try:
            _, notices, overview = check_run(building, "out", rng)
            if building.feeds:
                notices += check_jobs(building, "out", notices, overview)
        except Exception:
            print(f"building {seed}:\n{Path('records').read_text(encoding='utf-8')}", file=sys.stderr)
            raise
        shutil.rmtree("out")
        seen.update(count_cases(building, notices, overview))
    assert min(seen.values()) >= at_least, f"too few of some kind of case were tried: {seen}"


def count_matches(patterns, notices):
    return {pattern: sum(bool(re.search(pattern, notice)) for notice in notices) for pattern in patterns}
