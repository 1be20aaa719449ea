#!/usr/bin/env python3
"""Plants each mistake in mistakes.txt in a copy of the project, and fails unless a test notices.

Run it from the project's top. Give it a word to try only the mistakes that contain that word.
"""
import concurrent.futures
import pathlib
import shutil
import subprocess
import sys
import tempfile


def read_mistakes():
    """Each is (file, right text, wrong text, test files)."""
    mistakes = []
    for line in (pathlib.Path(__file__).parent / "mistakes.txt").read_text().splitlines():
        if line.startswith("  "):
            right, _, wrong = line.partition(" --> ")
            mistakes.append((file, right.strip(), wrong.strip(), tests))
        elif line and not line.startswith("#"):
            file, *tests = line.split()
    return mistakes


def stet(folder, *arguments):
    return subprocess.run(["stet", *arguments], cwd=folder, capture_output=True, text=True)


def copy_project(folder):
    listed = subprocess.check_output(["git", "ls-files", "-co", "--exclude-standard"], text=True)
    for name in listed.splitlines():
        (folder / name).parent.mkdir(parents=True, exist_ok=True)
        shutil.copy(name, folder / name)


def try_mistake(mistake):
    file, right, wrong, tests = mistake
    with tempfile.TemporaryDirectory() as folder:
        copy_project(pathlib.Path(folder))
        path = pathlib.Path(folder, "site/src", file)
        source = path.read_text()
        if source.count(right) != 1:
            return "OUT OF DATE"
        path.write_text(source.replace(right, wrong))
        for test in tests:
            run = stet(folder, "test", f"site/src/{test}")
            if run.returncode != 0:
                return "caught" if ": failed: " in run.stdout + run.stderr else "NOT BUILT"
        return "MISSED"


chosen = [it for it in read_mistakes() if all(word in " ".join(it[:3]) for word in sys.argv[1:])]
if stet(".", "test").returncode != 0:
    sys.exit("The tests fail before anything is planted.")

caught = 0
with concurrent.futures.ThreadPoolExecutor(3) as pool:
    for (file, right, wrong, _), outcome in zip(chosen, pool.map(try_mistake, chosen)):
        caught += outcome == "caught"
        print(f"{outcome}: {file}: {right} --> {wrong}", flush=True)

print(f"{caught} of {len(chosen)} were caught.")
sys.exit(caught < len(chosen))
