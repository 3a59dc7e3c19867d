"""What the scripts in test/ and slow/ share. Importing it also makes examples/feed.py importable."""
import pathlib
import sys

EXAMPLES = pathlib.Path(__file__).resolve().parents[2] / "examples"
sys.path.insert(0, str(EXAMPLES))
