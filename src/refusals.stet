// Words the reply to a failure. An error's own message is logged, so it can't hold what a caller
// wrote. One that has to name a product carries a sentence as well, which only the caller is sent.
import error
import json
import server/http

pub fn reply(request: http.Request, failure: error.Error) -> http.Response {
  (sentence, values) = failure.sentence() else return http.json_errors(request, failure)
  body = json.object().put("error", fill(sentence, values)).put("code", failure.client_code())
  http.json(failure.status, body.finish())
}

// Replaces each word that's a value's name in braces. A value may have braces of its own.
fn fill(sentence: Str, values: [(Text, Text)]) -> Text {
  by_word = Map.of(values, ((name, value)) => ("\{{name}}", value))
  sentence.split(' ').map(word => by_word.get(word) else word).join(" ")
}

expect fill(`Put {a} in {b} now.`, [("a", `{b}`), ("b", `{a}`)]) == `Put {b} in {a} now.`
