# Fair playing time sheet
A lineup grid for a youth soccer coach, in the terminal. SPEC.md says what it's for.
