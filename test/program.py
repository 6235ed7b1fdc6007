"""Runs the built program, for the scripts in this folder."""
import os
import subprocess


def run(chart, timeout=None):
    """Gives it a chart file's text on standard input."""
    return subprocess.run(
        [os.environ["PROGRAM"]], input=chart.encode(), capture_output=True, timeout=timeout
    )


def draw(chart, timeout=None):
    """Returns the SVG of a chart that has to be accepted."""
    drawn = run(chart, timeout)
    assert drawn.returncode == 0, drawn.stderr.decode()
    return drawn.stdout.decode()


def refusal(chart):
    """Returns the message for a chart that has to be refused."""
    refused = run(chart)
    assert refused.returncode == 1 and not refused.stdout, "it's refused, and nothing is drawn"
    return refused.stderr.decode()
