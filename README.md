# Filenames That Travel

An HTTP file store that gives each of a consultant's machines a legal, stable set of local names, and maps uploads back to the right originals.
