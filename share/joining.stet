// Whether people can create their own accounts, or an instructor has to invite each of them.
pub table Joining | label: Str {
  open            | "Anyone may join"
  by_invitation   | "By invitation only"
}
