# dofirst
A Stet package that finds the best order for a list of tasks. SPEC.md says what it's to do.
