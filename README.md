# ascent

Totals the climb and descent in a log of noisy elevations, ignoring small wobbles.
