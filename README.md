# The Baker's Formula Table

A dough table for the terminal. SPEC.md says what it's to do.
