# populations

Ages regional populations month by month, for a program in C. SPEC.md says what it's for.
