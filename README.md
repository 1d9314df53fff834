# census

Counts every connected three- and four-node shape in a network. NOTES.md has the rules.
