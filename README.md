# contacts

Holds messages for links that exist only at scheduled times. SPEC.md describes it.
