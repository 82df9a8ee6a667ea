# fireloss

Traces how far a fire could spread across an insured site, and itemizes the property and production
that would be lost. It's a library, written in Stet, for a survey program in C++.
