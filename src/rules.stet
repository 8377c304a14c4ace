// What each rule in `State.rules` tests. They compare the State before a change with the one after.
import ./state { State }

pub fn only_teacher_changes_class(before: State, after: State, user_id: Str) -> Bool {
  after.classes.all_changes(before.classes, (_, old_class, new_class) => {
    new_class?.teacher_id == user_id and (old_class is none or old_class?.teacher_id == user_id)
  })
}
