// What the server saves. rules.stet says how it may change, and access.stet who may see it.
part rules
part rules/new_entries, rules/requests, rules/tenancies, rules/winters, rules/withdrawals

import server/members
import server/private_rows { Private, Reader }
import server/saved_state { Tx }
import server/store
import ../share/calendar { Calendar, Day, Period }
import ../share/findings { Note, Percent }
import ../share/policy { Policy }
import ../share/targets { Target }
import ./history { Correction, Entry, Inspection, Notice, Plan, Reason }
import ./ladder
import ./outbox { Mailroom }
import ./roles { Role }
import ./today { today }
import ./withdrawals

// A form shows the message that follows each `where`.
pub type UserName = Text
  where not it.is_blank() and it.char_count() <= 100, "Enter a name of up to 100 characters."

// A plot's number is its key, and all else belongs to its tenancies.
pub data Plot {}

// One person's time on one plot. Each has its own history, so a new tenant starts afresh.
pub data Tenancy { plot: Text, tenant_id: Text, started_on: Day, ended_on: Day? = none }

pub data TenancyIndexes {
  current: store.Index<Text>,
  plot: store.Index<Text>,
  tenant: store.Index<Text>,
}

pub TenancyIndexes is store.Indexes<Text, Tenancy> {
  fn add_keys(edit self, _id: Text, tenancy: Tenancy) {
    // This is what keeps a plot to one tenant at a time.
    if tenancy.ended_on is none { @current.add_unique(tenancy.plot) }
    @plot.add(tenancy.plot)
    @tenant.add(tenancy.tenant_id)
  }
}

pub type Answer = waiting | approved | declined

// A tenant's request for time. Its reason is often about their health.
pub data Excuse { period: Period, reason: Reason, answer: Answer = :waiting, reply: Note = "" }

pub data ExcuseIndexes { tenant: store.Index<Text> }

pub ExcuseIndexes is store.Indexes<Text, Private<Excuse>> {
  fn add_keys(edit self, _id: Text, row: Private<Excuse>) { @tenant.add(row.owner) }
}

pub type State {
  // By user id. Show these to others, and not email addresses.
  pub names: store.Table<Text, UserName> = store.Table(),
  pub plots: store.Table<Text, Plot> = store.Table(),  // by number
  pub tenancies: store.Table<Text, Tenancy, store.InMemory, TenancyIndexes> = store.Table(),
  pub policy: Policy = Policy {},

  // The lowest pass mark that the secretary has raised. It's only kept so that withdrawals.stet can
  // hide a plan from volunteers.
  pub lowest_raised_mark: Percent = 100,
  pub winters: store.Table<Text, Period> = store.Table(),

  // By tenancy, and position in its history. Each is private to the tenant.
  pub entries: store.Table<(Text, Int), Private<Entry>> = store.Table(),
  pub excuses: store.Table<Text, Private<Excuse>, store.InMemory, ExcuseIndexes> = store.Table(),
  pub mailroom: Mailroom = Mailroom(),
}

pub State is store.Tables

pub const database = saved_state.Database<State>.new()

// Users sign in with an email address that they've shown is theirs. Their session is in a cookie.
pub const store_options: saved_state.Options = saved_state.Options {
  members: members.Options {
    token_transport: :cookie,
    names: :confirmed_emails,
    // This lets a new secretary demote or disable the one who is leaving.
    top_role: Role.secretary.rank(),
  },
}

pub fn State.current_tenancy_ids(self) -> List<Text> { @tenancies.all_by(it => it.current).keys() }

pub fn State.tenancies_held_by(self, tenant_id: Str) -> List<Text> {
  claim every id: Text {
    result.has(id)
      == (@tenancies.row(id) is some(it) and it.tenant_id == tenant_id and it.ended_on is none)
  }

  ever_held = @tenancies.all_with_key(it => it.tenant, tenant_id).to_list()
  ever_held.filter(((_, tenancy)) => tenancy.ended_on is none).map(((id, _)) => id)
}

pub fn State.history(self, tenancy_id: Str, tenant: Reader) -> List<Entry> {
  claim result.size == @entries.count_under(tenancy_id)
  claim every key: (Text, Int) {
    if key.0 == tenancy_id and @entries.row(key) is some(row) {
      row.read(tenant) is some(entry) and result.has(entry)
    }
  }

  claim every entry in result {
    any key: (Text, Int) {
      key.0 == tenancy_id and @entries.row(key) is some(row) and row.read(tenant) == entry
    }
  }

  @entries.all()
    .under(tenancy_id)
    .values()
    .map(row => copy (row.read(tenant) else panic("a history belongs to its tenant")))
}

pub fn State.calendar(self, tenant: Reader) -> Calendar {
  // The rules and the mutations both call this, so only these claims would notice a missing period.
  claim every id: Text {
    if @winters.row(id) is some(winter) { result.winters.has(winter) }
  }

  claim every id: Text {
    if @excuses.row(id) is some(row)
        and row.read(tenant) is some(excuse)
        and excuse.answer is :approved {
      result.excused.has(excuse.period)
    }
  }

  // Nothing else stops the clock, such as a waiting request or a neighbour's time off.
  claim every winter in result.winters {
    any id: Text { @winters.row(id) == winter }
  }

  claim every period in result.excused {
    any id: Text {
      @excuses.row(id) is some(row)
        and row.read(tenant) is some(excuse)
        and excuse.answer is :approved
        and excuse.period == period
    }
  }

  Calendar { winters: @winters.all().values(), excused: @periods_asked_by(tenant, :approved) }
}

pub fn State.periods_asked_by(self, tenant: Reader, answer: Answer) -> List<Period> {
  // The rules and the mutations share this too.
  claim every period: Period {
    result.has(period) == any id: Text {
      @excuses.row(id) is some(row)
        and row.read(tenant) is some(excuse)
        and excuse.answer == answer
        and excuse.period == period
    }
  }

  @excuses.all_with_key(it => it.tenant, tenant.owner).values().filter_map(row => {
    if row.read(tenant) is some(excuse) and excuse.answer == answer { excuse.period } else { none }
  })
}

pub fn State.add_entry(edit self, tenancy_id: Str, tenancy: Tenancy, take entry: Entry) {
  claim @entries.row((tenancy_id, old @entries.count_under(tenancy_id))) is some(row)
    and row.owner == tenancy.tenant_id
    and row.read(private_rows.read_as(row.owner)) is some(saved)
    and identical(saved, old entry)

  position = @entries.count_under(tenancy_id)
  @entries.insert((tenancy_id, position), Private(tenancy.tenant_id, entry))
}
