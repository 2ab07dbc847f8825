// Who may see and do what. An export that takes `Staff` is only for the secretary, and every other
// test of who the user is belongs here.
import server/backend { User }
import ./roles

pub fn is_secretary(user: User) -> Bool { roles.with_rank(user.role) is :secretary }
