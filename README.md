# crew

A search store for yacht crew profiles, as SPEC.md describes.
