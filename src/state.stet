// What the server saves, and the rules that it follows. Rows are held in memory, and each change is
// synced to a log on disk before the reply is sent.
import server/members
import server/saved_state
import server/store
import ../share/calendar { Day, Period }
import ../share/policy { Policy }
import ./roles { Role }
import ./today { today }

// A form shows the message that follows each `where`.
pub type UserName = Text
  where not it.is_blank() and it.char_count() <= 100, "Enter a name of up to 100 characters."

// A plot's number is its key, and all else belongs to its tenancies.
pub data Plot {}

// One person's time on one plot. Each has its own history, so a new tenant starts afresh.
pub data Tenancy { plot: Text, tenant_id: Text, started_on: Day, ended_on: Day? = none }

pub data TenancyIndexes {
  current: store.Index<Text>,
  plot: store.Index<Text>,
  tenant: store.Index<Text>,
}

pub TenancyIndexes is store.Indexes<Text, Tenancy> {
  fn add_keys(edit self, _id: Text, tenancy: Tenancy) {
    // This is what keeps a plot to one tenant at a time.
    if tenancy.ended_on is none { @current.add_unique(tenancy.plot) }
    @plot.add(tenancy.plot)
    @tenant.add(tenancy.tenant_id)
  }
}

pub type State {
  // By user id. Show these to others, and not email addresses.
  pub names: store.Table<Text, UserName> = store.Table(),
  pub plots: store.Table<Text, Plot> = store.Table(),  // by number
  pub tenancies: store.Table<Text, Tenancy, store.InMemory, TenancyIndexes> = store.Table(),
  pub policy: Policy = Policy {},
  pub winters: store.Table<Text, Period> = store.Table(),
}

pub State is store.Tables

pub const database = saved_state.Database<State>.new()

// Users sign in with an email address that they've shown is theirs. Their session is in a cookie.
pub const store_options: saved_state.Options = saved_state.Options {
  members: members.Options {
    token_transport: :cookie,
    names: :confirmed_emails,
    // This lets a new secretary demote or disable the one who is leaving.
    top_role: Role.secretary.rank(),
  },
}

pub State is saved_state.Stored {
  keeps_members = true
  keeps_jobs = true
  staff_role = Role.secretary.rank()  // The lowest rank for an export that takes `Staff`.

  // This runs after every change, whichever mutation, job or sign-up made it. If a rule is broken,
  // nothing is saved.
  fn rules(before: State, after: State, edit tx: saved_state.Tx) {
    State { names, plots, tenancies, policy, winters } = after
    is_secretary = tx.role >= Role.secretary.rank()

    only_own_name = names.all_changes(before.names, (member_id, _, _) => member_id == tx.user_id)
    tx.guard_rule("only the secretary sets someone else's name", only_own_name or is_secretary)

    is_site_unchanged = plots.all_changes(before.plots, (_, _, _) => false)
      and tenancies.all_changes(before.tenancies, (_, _, _) => false)
      and winters.all_changes(before.winters, (_, _, _) => false)
      and policy == before.policy
    kept_site = tx.keeps_rule("only the secretary runs the site", is_secretary or is_site_unchanged)
    proved require kept_site

    is_winter_kept = winters.all_changes(before.winters, (_, was, now) => {
      if was is some(saved) { keeps_past_days(saved, now, today(tx.now)) } else { true }
    })

    kept_winter = tx.keeps_rule("a winter day that has begun is never taken back", is_winter_kept)
    proved require kept_winter
  }
}

// Whether every day of `saved`, up to and including `day`, is still in its replacement.
pub fn keeps_past_days(saved: Period, replacement: Period?, day: Day) -> Bool {
  claim if result {
    every past in saved.first..=min(saved.last, day) {
      replacement is some(kept) and kept.covers(past)
    }
  }

  if saved.first > day { return true }
  replacement is some(period)
    and period.first <= saved.first
    and period.last >= min(saved.last, day)
}
