# Folders That Divide Themselves

An HTTP photo store for a container terminal's gate cameras, written in Stet. SPEC.md has the brief.
