# frameseq

Folds a listing of picture files into numbered sequences. SPEC.md has the brief.
