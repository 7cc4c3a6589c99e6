# Clinic Van on Gravel

Bounces a van and its instruments over corrugated roads, to choose rubber mounts and travel speeds. SPEC.md describes it.
