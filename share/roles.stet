// Each account has one role, which is saved as its rank. A higher role doesn't include a lower one,
// so src/access.stet says what each may do. The gap is for roles that are added later, since a
// saved rank can't change its meaning.
pub table Role | rank: Int | title: Str {
  skipper      | 0         | "Skipper"
  yard_lead    | 1         | "Yard lead"
  manager      | 5         | "Manager"
}

pub fn with_rank(rank: Int) -> Role {
  if rank >= Role.manager.rank { return :manager }
  if rank == Role.yard_lead.rank { :yard_lead } else { :skipper }
}
