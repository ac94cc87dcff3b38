# Straighten a Wheel

An HTTP service that tells bike share mechanics which spokes to turn next. SPEC.md describes it.
