// A fact about counts that several proofs need. The prover can find it unaided, but only slowly.

pub proof fn count_is_at_most(statements: [Text], fewer: fn(Text) -> Bool, more: fn(Text) -> Bool) {
  require every statement in statements {
    if fewer(statement) { more(statement) }
  }

  claim statements.count(fewer) <= statements.count(more)
}
