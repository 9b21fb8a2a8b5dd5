// Each account has one role, which is saved as its rank. A higher role doesn't include a lower one,
// so src/access.stet says what each may do.

pub table Role | rank: Int | title: Str {
  manager      | 0         | "Site manager"
  inspector    | 1         | "Inspector"
  admin        | 5         | "Admin"
}

pub table with_rank(rank: Int) -> Role {
  1    => :inspector
  5    => :admin
  else => :manager
}

claim every role: Role { with_rank(role.rank) == role }
