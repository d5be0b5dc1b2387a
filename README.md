# reassure

A worker that places daily check-in calls to people who live alone. SPEC.md describes it.
