// Earlier names of public spec functions. The package doesn't use them, but a caller's claims may.
part of stemmer

pub spec fn Stemmer.is_swapped(self, word: Str) -> Bool { @has_exception(word) }

pub spec fn Stemmer.is_swap(self, step: Step, spelling: Str) -> Bool {
  @is_exception_of(step, spelling)
}

pub spec fn Stemmer.is_lowering(self, step: Step, word: Str) -> Bool { @is_lowering_of(step, word) }

pub spec fn Stemmer.is_true(self, cause: Cause) -> Bool { @is_true_cause(cause) }
