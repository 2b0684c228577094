# Seasonal shows for moving figures

An HTTP service that releases animatronic performances. SPEC.md says what it's for.
