"""What the Python scripts here share."""
import os
import resource
import subprocess

PROGRAM = os.environ["PROGRAM"]


def run(*arguments, text="", code=0):
    """Runs the built program with that input, checks its exit code, and returns the finished process."""
    done = subprocess.run([PROGRAM, *arguments], input=text, text=True, capture_output=True)
    assert done.returncode == code, (arguments[:6], done.stderr[-500:])
    return done


def run_timed(*arguments, **options):
    """The same on one thread. It also returns the processor's seconds, in the program and in the kernel."""
    before = processor_seconds()
    done = run("--jobs", "1", *arguments, **options)
    return done, processor_seconds() - before


def processor_seconds():
    usage = resource.getrusage(resource.RUSAGE_CHILDREN)
    return usage.ru_utime + usage.ru_stime
