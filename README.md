# Selective Operator Advisor

An HTTP service that stores the kill matrices of mutation testing, and says which mutants and
operators are worth running. SPEC.md describes it, and NOTES.md has its rules.
