# strata

Compresses ground-penetrating radar lines. It is being built: see SPEC.md and NOTES.md.
