# Policy changes out of order

An insurance service that slips a backdated change beneath later ones. It's being built to SPEC.md.
