# The Tablecloth Trick

A puzzle in a web page, written in Stet. SPEC.md has the brief.
