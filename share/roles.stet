// Each account has one role, which is saved as its rank. src/access.stet says what each may do.

// The gap in the ranks is for later roles, since a saved rank can't change its meaning.
pub table Role | rank: Int | label: Str | duty: Str {
  member       | 0         | "Member"   | "Reads what has been published."
  scholar      | 1         | "Scholar"  | "Enters readings, and sees the counts as they come in."
  editor       | 2         | "Editor"   | "Adds characters and publishes. Doesn't vote."
  admin        | 5         | "Admin"    | "An editor who also manages accounts, including other admins'."
}

pub fn with_rank(rank: Int) -> Role {
  claim every role: Role {
    if role.rank == rank { result == role }
  }

  Role.all.first_where(role => role.rank == rank) else :member
}
