// Reads a BibTeX bibliography, and writes a standalone one of just the works that a paper cites.
