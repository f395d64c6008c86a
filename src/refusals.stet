// Refusals that name the field or the tasks at fault.
import error
import json { Json }
import server/http { Request, Response }
import ./names { Name }

// A 400 for a field of the body, or a parameter of the path or the query.
pub fn bad_field(
  field: Str,
  take reason: error.Sentence,
  code: error.Sentence = "",
) -> error.Error {
  error.with_field(error.bad_request(reason, code), field)
}

// Names each task once, even if it's given twice, as a task's prerequisites may be.
pub fn conflict(code: error.Sentence, message: Literal, tasks: [Name]) -> error.Error {
  error.with_sentence(error.conflict(code: code), message, Set.of(tasks).map(id => ("task", id)))
}

data RefusalReply is Json { error: Text, message: Text, tasks: List<Text> }

// Makes the response for every failure.
pub fn render(request: Request, failure: error.Error) -> Response {
  (message, values) = failure.sentence() else return http.coded_errors(request, failure)

  // Some of the library's errors have a sentence too, whose values are for its blanks.
  tasks = values.filter(((name, _)) => name == "task").map(((_, id)) => id)
  if tasks.is_empty() { return http.coded_errors(request, failure) }

  reply = RefusalReply { error: failure.client_code(), message, tasks }
  http.json(failure.status, json.encode(reply))
}
