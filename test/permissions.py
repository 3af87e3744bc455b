"""A helper for the scripts that lock folders. It has no #! line, so it isn't run as a test."""
import os
import sys


def obey_modes():
    """Modes don't bind root, so root runs the script again without the capabilities that override them."""
    if os.geteuid() == 0 and "--bound" not in sys.argv:
        drop = "-dac_override,-dac_read_search"
        os.execvp("setpriv", ["setpriv", f"--bounding-set={drop}", f"--inh-caps={drop}",
                              sys.executable, sys.argv[0], "--bound"])
