# Someone Linked Your Note

An HTTP service for a team's shared notes. SPEC.md says what it's for.
