# Draft Legal Bill Markup

An HTTP service where partners and billing staff revise one draft bill. SPEC.md describes it.
