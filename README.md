# blademap
Maps which parts of a turbine blade the inspection photos saw. SPEC.md describes it.
