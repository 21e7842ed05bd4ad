// Works out the spans of files that were uploaded before the store kept them. Until then, sending a
// part means reading its whole file first, which may take longer than a request is allowed.
import tasks
import server/http
import server/rules
import ./contents { Content }
import ./state { database, State }

pub fn add_task(edit router: http.Router<Text>) { router.background(add_missing_spans) }

fn add_missing_spans() {
  for (key, content) in files_without_spans(database.state()) {
    spans = content.read_spans() catch e {
      Log.line("couldn't work out a file's spans: {e}")
      continue
    }

    database.change(rules.no_caller(), (state, _) => {
      if state.files.get(key) == content { state.spans.put(content.id, spans) }
    })
  }
}

fn files_without_spans(state: State) -> List<((Text, Text, Text), Content)> {
  var found = List<((Text, Text, Text), Content)>()
  for backup in state.backups.all().keys() {
    for row in state.files.all().under(backup) {
      content = row.value()
      if content.has_several_spans() and not state.spans.has(content.id) {
        found.push((row.key(), content))
      }
    }

    _ = tasks.yield_now()
  }

  found
}
