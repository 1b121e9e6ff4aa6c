// Who may see and do what. Queries and mutations get their rows from these functions, and don't
// test the user themselves.
import calls
import server/backend { User }
import ./roles { Role }

pub type Duty = inspect | warn | run_site

table least_role(duty: Duty) -> Role {
  :inspect  => :volunteer
  :warn     => :officer
  :run_site => :secretary
}

table refusal(duty: Duty) -> Str {
  :inspect  => "That's only for the volunteers who inspect plots."
  :warn     => "That's only for the committee's officers."
  :run_site => "That's only for the secretary."
}

pub fn may(user: User, duty: Duty) -> Bool { user.role >= least_role(duty).rank() }

pub fn permit(user: User, duty: Duty) {
  if not may(user, duty) { fail calls.forbidden(refusal(duty)) }
}
