"""Runs the cases of corners.py, method_corners.py and type_corners.py through the built program.

A sample is a program that defines f(), and its range is the lines that begin with `>`. Python is the
judge: unless the command turns the range down, f() has to end in the same way after the patch.
"""
import collections
import os
import subprocess
import sys
from concurrent.futures import ProcessPoolExecutor
from pathlib import Path

# `allowed` lists the verdicts that pass. "refused" is exit code 1, and "rejected" is exit code 2.
Case = collections.namedtuple("Case", "sample name allowed", defaults=["helper", ("same", "refused")])
Family = collections.namedtuple("Family", "label cases options", defaults=[()])


def run(families):
    """Prints a tally for each family, and exits with 1 if any case failed."""
    with ProcessPoolExecutor(4) as pool:
        sys.exit(sum(count_failures(family, pool) for family in families) > 0)


def count_failures(family, pool):
    cases = list(family.cases)
    results = list(pool.map(judge, cases, [family.options] * len(cases)))
    failures = [f"{case.name}: {verdict} {detail}, in:\n{case.sample}"
                for case, (verdict, detail) in zip(cases, results) if verdict not in case.allowed]
    counts = collections.Counter(verdict for verdict, _ in results)
    if not counts["same"]:
        failures.append("no range was extracted")
    tally = ", ".join(f"{counts[verdict]} {verdict}" for verdict in ("same", "refused", "rejected"))
    print(*failures, f"{' '.join([family.label, *family.options])}: {tally}, {len(failures)} wrong", sep="\n\n")
    return len(failures)


def judge(case, options):
    """Returns a verdict, and the details to show if that isn't allowed."""
    lines, path = case.sample.split("\n"), Path(f"corner{os.getpid()}.py")
    marked = [number for number, line in enumerate(lines, 1) if line.startswith(">")]
    path.write_bytes("".join(line.removeprefix(">") + "\n" for line in lines).encode())
    before = ending(path)

    command = [os.environ["PROGRAM"], *options, path, f"{marked[0]}-{marked[-1]}", case.name]
    result = subprocess.run(command, capture_output=True)
    if result.returncode != 0:
        verdict = {1: "refused", 2: "rejected"}.get(result.returncode) if not result.stdout else None
        return verdict or "failed", f"with exit code {result.returncode}: {result.stderr.decode()}"
    subprocess.run(["patch", "-s", "--binary", path], input=result.stdout, check=True)
    after = ending(path)
    return ("same", f"as {before}") if before == after else ("changed", f"from {before} to {after}")


def ending(path):
    names = {}
    try:
        exec(compile(path.read_bytes(), "case", "exec"), names)
        return repr(names["f"]())
    except BaseException as error:
        return f"raised {error!r}"
