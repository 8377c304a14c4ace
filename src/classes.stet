// A teacher's classes.
import server/backend { Staff, Tx }
import ./access
import ./class_codes
import ./state { Class, State }
import ./texts { Title }

pub data TaughtClass { key id: Text, name: Title, code: Text }

export query list(teacher: Staff, db: State) -> List<TaughtClass> {
  access.classes_taught(db, teacher)
    .map(((id, class)) => TaughtClass { id, name: class.name, code: class.code })
}

export mutation add(teacher: Staff, edit db: State, edit tx: Tx, name: Title) -> Text {
  (id, code) = (tx.new_id(), class_codes.from_id(tx.new_id()))
  db.classes.insert(id, Class { teacher_id: teacher.id, name, code })
  id
}
