// Who may see and do what. Queries and mutations get their rows from here, and don't test the user
// themselves. A stranger is told that there's no such thing, so they can't tell what exists.
import server/backend { Staff }
import ./state { Class, State }

pub fn classes_taught(db: State, teacher: Staff) -> List<(Text, Class)> {
  db.classes.all_with_key(it => it.teacher, teacher.id).to_list()
}
