// Which of a plot's letters an officer has to print, since their emails didn't go.
import server/backend { User }
import ./access { CaseFile }
import ./roles { Role }
import ./state { State }

pub type LetterKind = warning | plan

pub fn letters_for(db: State, user: User, file: CaseFile) -> List<LetterKind> {
  spec is_told = user.role >= Role.officer.rank()
    and user.id != file.tenancy.tenant_id
    and file.tenancy.ended_on is none
  claim result.has(:warning)
    == (is_told and file.standing().warning is some(notice) and any i in 0..file.history.size {
      file.history[i] == :notice(notice)
        and (every j in i + 1..file.history.size { file.history[j] != :notice(notice) })
        and db.mailroom.is_unsent(file.id, i)
    })

  claim result.has(:plan)
    == (is_told and file.standing().plan is not none and any i in 0..file.history.size {
      file.history[i] is :plan(_) | :correction(_)
        and (every j in i + 1..file.history.size { file.history[j] is :inspection(_) | :notice(_) })
        and db.mailroom.is_unsent(file.id, i)
    })

  var kinds = List<LetterKind>()
  if not access.oversees(user, file.tenancy) or file.tenancy.ended_on is not none { return kinds }
  if not db.mailroom.has_unsent(file.id) { return kinds }
  standing = file.standing()

  // A step that's set aside can be issued again on the same day, word for word.
  if standing.warning is some(notice)
      and file.history.find_last_where(it => it == :notice(notice)) is some(position)
      and db.mailroom.is_unsent(file.id, position) {
    kinds.push(:warning)
  }

  if standing.plan is not none
      and file.history.find_last_where(it => it is :plan(_) | :correction(_)) is some(position)
      and db.mailroom.is_unsent(file.id, position) {
    kinds.push(:plan)
  }

  kinds
}
