# Green, Amber and Red

A timing table for one simulated road junction, in a full-screen terminal program. SPEC.md says what
it's for.
