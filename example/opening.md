# The river

The ferry ran until 1911.[^2] Nobody missed it.^[Except the ferryman.]

[^1]: Cut from this draft.
[^2]: Parish records, vol. 3.
