// The jobs that follow a member's removal, whether they left or the referee removed them. One
// closes their airline, and the other erases its reports. closing.stet has the changes they make.
import server/http
import server/jobs
import server/members
import ./state { State, database }

pub fn add_jobs(edit router: http.Router<Text>) {
  members.on_removed(edit router, database, State.remove_member)
  router.background(
    () => jobs.when_due(database, s => s.erasures.times(it => it.due), State.erase_some_reports)
  )
}
