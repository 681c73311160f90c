# The Python side uses only the standard library.
