# Dashboard Destination Speller
An address lookup server for a car's display. SPEC.md says what it's for.
