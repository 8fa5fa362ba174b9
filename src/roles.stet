// Each account has one role, which is saved as its rank (`user.role`). A higher rank doesn't
// include a lower one, so `may` says what each can do. Rank only decides who counts as staff, and
// whose account someone may change.

pub table Role | title: Str {
  exhibitor    | "Exhibitor"
  sales        | "Sales"
  fire_officer | "Fire officer"
  admin        | "Admin"
}

// The gap is for roles that are added later, since a saved rank can't change its meaning.
pub table Role.rank(self) -> Int {
  :exhibitor    => 0
  :sales        => 1
  :fire_officer => 2
  :admin        => 5
}

pub table with_rank(rank: Int) -> Role {
  1    => :sales
  2    => :fire_officer
  5    => :admin
  else => :exhibitor
}

claim every role: Role { with_rank(role.rank()) == role }

pub type Duty = see_halls | draw | sell | approve | invite | give_roles

// The first row that matches wins.
pub table may(role: Role, duty: Duty) -> Bool {
  :exhibitor       | _                         => false
  _                | :see_halls                => true
  :sales or :admin | :draw or :sell or :invite => true
  :fire_officer    | :approve                  => true
  :admin           | :give_roles               => true
  _                | _                         => false
}

// Only the fire officer approves, and no role both draws and approves. A person still can, if their
// role is changed in between.
claim every role: Role { may(role, :approve) == (role == :fire_officer) }
claim every role: Role { may(role, :draw) == (role == :sales or role == :admin) }
claim every role: Role { may(role, :sell) == (role == :sales or role == :admin) }
